// Why there's always room for a refund.

part of apportion

proof fn ceilings_cover(components: [Component], ceilings: [Int], reached: Int, total: Int) {
  require ceilings.size == components.size
  require every at in 0..ceilings.size { ceilings[at] * total >= components[at].whole * reached }
  claim ceilings.sum() * total >= components.sum(each => each.whole) * reached

  last = ceilings.size - 1
  if last >= 0 {
    ceilings_cover(components[..last], ceilings[..last], reached, total)
  }
}
