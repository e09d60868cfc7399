.alert { display: flex; align-items: center; justify-content: space-between; gap: .5rem; margin-bottom: .75rem }
p { margin: 0 }
button { flex: none }
