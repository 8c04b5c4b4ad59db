import ./angle { Angle, Parts }

type FewSeeds = Int where 1 <= it <= 60

fn describe(head: Head) -> List<Text> {
  families(head).map(family => "{family.arm_count} {family.winding.name}")
}

expect describe(Head(Angle(377, 987), 233)) == ["34 falling", "21 rising"]
expect describe(Head(Angle(610, 987), 233)) == ["34 rising", "21 falling"]
expect describe(Head(Angle(7, 12), 233)).sorted() == ["5 falling", "7 rising"]
expect describe(Head(Angle(0, 1), 233)) == []
expect describe(Head(Angle(377, 987), each(1, 2))) == []

test "a family's arms have every seed once" (share: u32, parts: Parts, count: FewSeeds) {
  for family in families(Head(Angle(share, parts), count)) {
    arms = List.filled_by(family.arm_count, number => family.arm(number))
    expect arms.all(arm => arm.size >= 3)
    expect arms.flatten().sorted() == List.filled_by(count, seed => seed)
  }
}
