# The Eggs Hold a Drill

A terminal game. Brief six eggs on their escape from the kitchen, rehearse it, and hold an inquiry
into who was waiting for whom.

    stet build && tmp/main
