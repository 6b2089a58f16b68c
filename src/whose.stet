// Whose a problem or an incident is, as the digest says it.

pub type Whose =
  | provider_wide(customers: Int)
  | one_customer(Text)
  | unclear(Text)
  | small_customers(customers: Int)

// The customer's name, if the trouble is about just one.
pub fn Whose.customer(self) -> Str? {
  if self is :one_customer(name) | :unclear(name) { name } else { none }
}
