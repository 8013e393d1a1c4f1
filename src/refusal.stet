// Why the command can't do what it was asked. main prints the message, and exits with 1.
pub data Refusal { message: Text }
