.inspector > input {
  font-weight: 600;
}

.buttons {
  display: flex;
  gap: 0.3rem;
}

.buttons > button,
.segmented > button {
  flex: 1;
}

.segmented {
  width: 100%;
}
