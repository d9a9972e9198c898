// The chant book, as it's saved in this browser.
import storage
import ./book { Book, Fortune }

live saved = storage.slot("chant-book", Book {})
pub live book = @saved.value

pub fn record(fortune: Fortune) { @saved.change(it => it.write(fortune)) }
