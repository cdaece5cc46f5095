// The pages that the player reads while planning a week.

pub fn welcome() -> List<Text> { ["THE TWO SCREEN CINEMA", "", "Type help for the commands."] }

pub fn help() -> List<Text> {
  [
    "COMMANDS",
    "  help, quit",
  ]
}
