// What's wrong with something that was given, in words for the person who gave it.
import io

pub data Problem { message: Text }

pub fn of_io(cause: io.Error) -> Problem { Problem { message: "{cause.unquoted()}" } }

pub fn Problem.in_file(self, name: Str) -> Problem { Problem { message: "{name}: {@message}" } }

pub fn text_of(bytes: [u8]) -> Str { bytes.utf8() else fail Problem { message: "it isn't UTF-8" } }
