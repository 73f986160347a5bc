// The keys that drawers are saved under. Each new one is "orders/PLACE/ID", where the place says
// how far down the list it comes.

// Older saves have all of their orders under this key, and they stay there.
const older_key = "orders"
const newer_prefix = "orders/"

// Both forms begin with this.
pub const common_prefix = "orders"

// Those of `keys` that are drawers', in the order of the list.
pub fn among(keys: [Text]) -> List<Text> {
  keys
    .filter(key => key == older_key or key.starts_with(newer_prefix))
    .sorted_by(key => (place_of(key), copy key))
}

// A key that puts an order after the drawers that have these.
pub fn after(keys: [Text], id: Str) -> Text {
  last_place = keys.map(key => place_of(key)).max() else 0
  "{newer_prefix}{last_place + 1}/{id}"
}

// The older key has no place, and comes first.
fn place_of(key: Str) -> Int { key.strip_prefix(newer_prefix)?.cut('/').0.to_int() else 0 }

expect among(["orders/10/a", "open", "orders/2/c", "orders.old", "orders", "orders/2/b"])
  == ["orders", "orders/2/b", "orders/2/c", "orders/10/a"]

expect after([], "a") == "orders/1/a" and after(["orders"], "a") == "orders/1/a"
expect after(["orders/9/a", "orders/2/b"], "c") == "orders/10/c"
