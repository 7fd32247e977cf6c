import messages
import ./words { players }

with Intl = messages.English {}

test "the verdict names every winner" {
  expect verdict(players(), [:crab], :crab) == "You're the biggest eater!"
  expect verdict(players(), [:eel], :crab) == "Bo is the biggest eater!"
  expect verdict(players(), [:crab, :snail], :crab) == "Ann and Cy share the win!"
}
