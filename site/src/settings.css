.setting {
  display: flex;
  align-items: center;
  justify-content: space-between;
  gap: 0.25rem;
  line-height: 1.15;
  text-wrap: balance;

  select {
    flex: none;
    width: auto;
    padding-inline-start: 0.4rem;
  }
}
