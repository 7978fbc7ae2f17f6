// A write's reply is kept for a day if it has an idempotency key, and no quota counts those. So a
// write that shows a whole set or loan uses `change_then`, which keeps only the id.
import server/db
import server/http

pub type Saved<K> = http.Noted<db.NoNote, K>

pub fn saved<K: Owned>(take id: K) -> Saved<K> { http.Noted { note: (), reply: id } }
