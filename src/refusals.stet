// The command can't be done, for the reason that the message gives.
pub data Refusal { message: Text }
