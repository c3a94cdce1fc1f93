# Reviews

## 2027-01-09, of bfd8ff8

I read all of the program, and played the built one. I tried about 130 odd wordings, CRLF, huge
numbers, a plan of 2,000 lines, and the game piped into itself. I ran 30,000 random plans, over all
jobs and evenings, through `drill`, `inquiry`, `ask` and `night`, and looked over the kinds of sentence
that the inquiry gave. Nothing panicked or was slow. I found no fault in what the eggs do with an
order once it's read, or in the testimony. Each input below starts a new game.

### Bugs, worst first

1. **"For 3 beats" in a cue is moved to the action.**

       Meg: when Dippy has hummed for 3 beats, knock
       Dippy: hum
       drill

   Right: Meg waits for three beats of humming, or says that she can't take the order (rule 5). The
   words come before the comma, and are about Dippy.
   Seen: it's accepted as "when Dippy hums, knock for 3 beats". Dippy hums once, and Meg starts
   knocking on beat 2. Likewise, `when Scotch has held the towel for 2 beats, go to the garden` becomes
   "when Scotch holds the towel, go to the garden for 2 beats", so from the counter the egg goes a beat
   early and stops on the mat. It's the same with `after the cat is asleep for 3 beats, go to the
   garden` and `when the kettle whistles for 3 beats, hum`.

2. **A `when` and an `unless` between two actions are given to the first, without a question.**

       Pickle: go to the counter, when Scotch holds the towel, unless you see the cat, then go down

   Right: refused. NOTES.md says that a clause that could go with either of two actions is. These
   could go with the second, since the game takes all from "when" onward as one order if it's said
   alone. Without the `unless`, the line is refused with "Which order is that clause for?"
   Seen: it's accepted as "when Scotch holds the towel, go to the counter, unless the cat is in sight"
   and a bare "go to the floor". Add `Scotch: hold the towel for 20 beats` and `drill`, and on beat 5
   Pickle goes down to a cat that he can see.

3. **The inquiry leaves out the dark if the egg was caught while waiting for something else.**

       job 2
       Scotch: after beat 14 is over, go to the garden until you see the cat
       drill
       inquiry

   Right: it says that the cat was close by, but it was too dark for Scotch to see it. He's on the mat,
   and the cat is on the floor from beat 30 to 33. NOTES.md promises this for "an `unless` or `until`
   that would have called off an order that ended in a mishap".
   Seen: he was caught on beat 34, "waiting for somebody to hold the flap", with no word of the dark.
   It's left out for an `unless` too, with `Scotch: after beat 14 is over, go to the mat. wait until
   beat 30 is over. hold the flap for 9 beats unless you see the cat`.

4. **The inquiry says that nobody was going to be in a place where an egg is standing.**

       job 2
       Dippy: go to the counter. when Meg is here, hum
       Meg: when somebody is on the counter, go to the counter
       drill
       inquiry

   Right: no such reason (rule 8). Dippy is on the counter from beat 1 to the end.
   Seen: Meg "was waiting for somebody to be on the counter, which nobody else was going to do.
   Somebody was on the counter on beat 39, but it was too dark for Meg to see it."

5. **The inquiry gets beat 40 wrong.** This is slight.

       Dippy: hum. when beat 39 is over, hum
       Meg: wait for 3 beats. when Dippy hums, knock
       drill
       inquiry

   Right: it tells of the hum on beat 40, which came too late. By NOTES.md it tells the last time that
   the egg noticed the cue, and Meg testifies that she saw Dippy hum on beat 40. Dippy has carried out
   both orders, and so ran out of orders.
   Seen: "Dippy hummed on beat 1, when Meg wasn't ready for it", and "Dippy ran out of time".

### For the owner to decide

These agree with NOTES.md, but could send a player the wrong way.

- **Is bug 4's plan a standoff?** Both eggs wait until the cook comes, and none is reported, since an
  egg that's already in a place doesn't count as "somebody". With "Dippy" for "somebody", it's a
  standoff from beat 2 to 40.
- **Should `after` report a mistake when the real cue came first?** With `Florence: when beat 6 is
  over, whistle` and `Meg: go to the sink. wait until beat 9 is over. after the kettle whistles, hum`,
  the inquiry blames Florence's whistle on beat 7. But Meg heard the kettle on beat 5, and would have
  hummed on beat 10 anyway.
- **Should the inquiry say when the dark made the coast seem clear?** In job 2, with `Scotch: go to the
  counter. when the coast is clear and beat 3 is over, go down`, he drops onto the cat, and it says only
  "That was order 2." With "go down unless you see the cat", it blames the dark.
- **Which of two signals should it tell of?** This is the open question in NOTES.md. With `Dippy: hum.
  go to the stove. wait until beat 10 is over. hum` and `Meg: wait for 2 beats. go to the sink. when
  Dippy hums, knock`, it says that Meg wasn't ready on beat 1. The hum that was meant for her came on
  beat 11, out of earshot, and isn't mentioned.

## 2027-01-09, second review, of afd83d4

The code is as it was for the review above, so its five bugs stand, and I don't repeat them. That
review had no second model. I wrote a throwaway one, after reading the code, and compared it with the
built program on 6,000 random plans over all jobs and evenings. They agreed on where each egg and the
cat were on every beat, who held what, the mishaps, and what drew the cat. Checking the inquiry's
reasons in those drills showed bugs 3 and 5. I also tried 30 more wordings, `undo`, `again`, `napkin`
and `job` around a night, and the ends of `--seed`, and found no orders lost. Each input below starts a
new game.

### Bugs, worst first

1. **"You hear Florence" is dropped, and she is given the next egg's verb.**

       Meg: go to the counter. when you hear Florence and Scotch is holding the towel, go down
       Scotch: hold the towel for 30 beats
       Florence: when beat 14 is over, whistle
       drill

   Right: refused, as "when you hear Florence, go down" is, or else Meg goes down on beat 16 (rule 5).
   "Is holding" is said of Scotch alone. With "you see Florence" or "you hear the kettle" in its place,
   the line is rightly read as two cues.
   Seen: it's accepted as "when Florence holds the towel and Scotch holds the towel", and Meg never
   goes down.

2. **After "Dippy and Pickle are …", their second verb becomes the egg's own order.**

       Meg: go to the stove when Dippy and Pickle are on the counter and hum
       Dippy and Pickle: go to the counter. when beat 9 is over, hum
       drill

   Right: refused. NOTES.md refuses "wait for Meg to arrive and whistle", since either might be the one
   to whistle, and it's the same here. With "reach the counter" for "are on the counter", Meg does ask
   "Who is to hum?"
   Seen: it's accepted as two orders. Meg goes on beat 2, eight beats before they hum, and then hums
   herself. Likewise, `hold the flap until the others are on the mat and go out` lets go of the flap
   before they go out, and `wait for Dippy's hum and knock` has Meg knock.

3. **The inquiry never says that an egg noticed its cue too soon, for half of the kinds of cue.**

       Meg: go to the counter. wait until beat 36 is over. when you see the cat, hum
       drill
       inquiry

   Right: it tells of beat 35, when Meg saw the cat and wasn't ready. By NOTES.md it "tells the last
   time that the egg noticed" a cue that it was left waiting for, and she testifies to that sighting.
   With "the cat is on the floor" as the cue, it does so.
   Seen: only "Meg (order 3) was waiting for the cat to be in sight", as if it had never come. It's the
   same for "is here", "is away", "is gone" and "is not on", of an egg or the cat. Try `Dippy: wait for
   2 beats. go to the sink` with `Meg: wait for 5 beats. when Dippy is here, hum`.

4. **"3 beats have passed after Dippy hums" isn't counted from the hum.**

       Meg: when 3 beats have passed after Dippy hums, knock
       Dippy: when beat 5 is over, hum
       drill

   Right: Dippy hums on beat 6, so Meg knocks on beat 10, or says that she can't take the order (rule
   5). NOTES.md counts a bare "3 beats have passed" from when the order came up, but this line says what
   to count from.
   Seen: it's accepted as "after Dippy hums, when 3 beats have passed, knock", which reads as if she had
   understood. She knocks on beat 7, with no delay at all.

5. **A standoff is put down to a wait that ended long before it did.**

       Meg: go to the sink. wait until Dippy whistles. when Dippy knocks, hum
       Dippy: go to the stove. when Meg hums, whistle
       drill
       inquiry

   Right: the standoff from beat 6 to 40 is put down to Meg's order 3, and her wait for a knock (rule
   8). She testifies that the wait for a whistle ended on beat 5.
   Seen: "Meg and Dippy, from beat 3 to 40. Meg (order 2) was waiting for Dippy to whistle." The members
   and the beats are right, and "Left behind" does name order 3.

6. **"Until you arrive" stops an egg before it starts.** This is slight.

       Meg: go to the sink until you arrive
       drill
       ask Meg

   Right: Meg goes to the sink, or refuses the order (rule 5).
   Seen: it's accepted as "until you are here", and she never leaves the carton. She testifies "I was
   done with order 1 because Meg was with me", as if Meg were another egg.

### For the owner to decide

- **Should an `unless` cover both actions that "and" joins?** With `Scotch: go to the counter. wait
  until beat 3 is over. unless you see the cat, go down and hold the flap for 9 beats`, it covers only
  "go down", and is read back so. He skips that, sets off for the flap instead, and drops onto the cat
  that he can see. On the night he would be lost.
- **Should "everybody is down" count the eggs that have moved on?** `hold the towel until everybody is
  down` is taken as "until everybody is on the floor", which needs all five there at once.
- **Which comes first, a cue that was noticed or one that the dark hid later?** NOTES.md says the one
  that was noticed, but the game tells the later one, and a test asks for that. It can mislead. In job
  2, with `Dippy: go to the counter. go to the sink` and `Meg: go to the counter. wait for 4 beats. go
  to the carton. when Dippy leaves the counter, hum`, it says that he "had left the counter by beat 6,
  but it was too dark for Meg to see it". She saw him leave on beat 2.
- **Should the tale say that a signal goes on?** With `Meg: hum for 20 beats` it says "over and over".
  Add `Dippy: hum`, and it says only "Meg and Dippy hum, a shade flat" on beat 1. An egg that answers
  Meg's hum on beat 11 then seems to move for no reason.
