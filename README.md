# hailstone
Follows a number under the rule of halving it when it's even, and tripling it and adding one when it's odd.

    stet build -o hailstone
    ./hailstone 27
