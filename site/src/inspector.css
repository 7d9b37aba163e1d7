.inspector > input {
  font-weight: 600;
}

.buttons {
  display: flex;
  gap: 0.3rem;
}

.buttons > button,
.segmented > button {
  flex: 1;
}

.segmented {
  width: 100%;
}

.slider {
  gap: 0.1rem;

  span {
    display: flex;
    justify-content: space-between;
  }
}

.setting {
  display: flex;
  align-items: center;
  justify-content: space-between;
  gap: 0.25rem;
  line-height: 1.15;
  text-wrap: balance;

  select {
    flex: none;
    width: auto;
    padding-inline-start: 0.4rem;
  }
}
