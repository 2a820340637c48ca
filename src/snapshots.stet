// Reading the stock. Whoever holds one moment's stock keeps the old version of every row that's
// changed meanwhile, which can come to another copy of it all.
import ./stock { database, Stock }

// For a read that's over at once. `read` can't wait, so no write comes during it.
pub fn read_stock<T: Owned, E>(read: nonblocking fn(Stock) -> T fails E) -> T {
  read(database.state())
}
