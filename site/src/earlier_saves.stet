// Earlier versions of the page saved in `:local`, where a power cut can undo the last minute. What
// they left there is carried over once, since its team may still be on the river.
pub fn carry_over(key: Str) {
  earlier = Storage.get(:local, key) else return
  _ = Storage.set_if_unchanged(:unsent, key, none, earlier)
}
