// "Never collects": children stay. The parent may still collect others promptly.
part of explain

fn Evidence.never_collects(self) -> Fit? {
  spec uncollected = @lingered.count(stay => not stay.is_collected())
  claim (result is none) == (uncollected == 0)
  claim if result is some(fit) {
    fit.explanation is :never_collects(_) and fit.children == uncollected
  }

  longest_wait =
    try @lingered.filter(stay => not stay.is_collected()).map(stay => @wait(stay)).max()
  @fit(:never_collects(longest_wait))
}
