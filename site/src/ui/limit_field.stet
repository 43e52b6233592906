// The field for a limit, which is empty if there's none. The type of its `value` says what's
// allowed.
pub view LimitField(...input) {
  <input inputmode="numeric" autocomplete="off" placeholder="No limit" .../>
}
