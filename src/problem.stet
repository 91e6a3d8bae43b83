// Something that stops a command, in words for the person who ran it.
pub data Problem { message: Text }
