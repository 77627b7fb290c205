h2 { outline: none }
li + li { margin-top: 0.5rem }
