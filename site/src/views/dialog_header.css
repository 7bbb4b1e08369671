header { display: flex; justify-content: space-between; align-items: center }
