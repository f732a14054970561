{
  "home.balance": "Your balance is {amount}",
  "send.confirm": "Send {amount} to {name}?",
  "send.done": "Done"
}
