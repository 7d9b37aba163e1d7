.transport {
  display: flex;
  flex-wrap: wrap;
  align-items: center;
  gap: 0.4rem 0.6rem;
}

.play {
  min-width: 6rem;
}

.steps {
  display: flex;
}

select {
  width: auto;
}

.position {
  display: flex;
  flex: 1 1 13rem;
  gap: 0.6rem;
  min-width: 0;
  margin: 0;
  white-space: nowrap;

  span {
    overflow: hidden;
    text-overflow: ellipsis;
  }
}
