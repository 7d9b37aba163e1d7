.slider {
  gap: 0.1rem;

  span {
    display: flex;
    justify-content: space-between;
  }
}
