.alert > button { flex: none; align-self: center; margin-inline-start: auto }
form > p, .list { margin-block: 0 }
