// Turns a story's source into a Story, with Python's ast module. reader.py answers the port.
import ./story { Story }

// A mistake that's about the whole file has no line.
pub data Mistake { line: Size?, message: Text }
pub data Unreadable { mistakes: List<Mistake> }

pub port Reader {
  read(source: [u8]) readonly -> Story fails Unreadable
}
