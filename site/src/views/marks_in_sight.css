.in-sight { display: grid; gap: .6rem }
