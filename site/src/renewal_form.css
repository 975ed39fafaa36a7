.choice { width: auto }
input[type=date] { max-width: 12rem }
