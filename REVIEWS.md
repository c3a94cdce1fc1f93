# Reviews

## 2027-01-09, of bfd8ff8

I read all of the program, and played the built one. I tried about 130 odd wordings, CRLF, huge
numbers, a plan of 2,000 lines, and the game piped into itself. I ran 30,000 random plans, over all
jobs and evenings, through `drill`, `inquiry`, `ask` and `night`, and looked over the kinds of sentence
that the inquiry gave. Nothing panicked or was slow. I found no fault in what the eggs do with an
order once it's read, or in the testimony. Each input below starts a new game.

### Bugs, worst first

1. **"For 3 beats" in a cue is moved to the action.**

       Meg: when Dippy has hummed for 3 beats, knock
       Dippy: hum
       drill

   Right: Meg waits for three beats of humming, or says that she can't take the order (rule 5). The
   words come before the comma, and are about Dippy.
   Seen: it's accepted as "when Dippy hums, knock for 3 beats". Dippy hums once, and Meg starts
   knocking on beat 2. Likewise, `when Scotch has held the towel for 2 beats, go to the garden` becomes
   "when Scotch holds the towel, go to the garden for 2 beats", so from the counter the egg goes a beat
   early and stops on the mat. It's the same with `after the cat is asleep for 3 beats, go to the
   garden` and `when the kettle whistles for 3 beats, hum`.

2. **A `when` and an `unless` between two actions are given to the first, without a question.**

       Pickle: go to the counter, when Scotch holds the towel, unless you see the cat, then go down

   Right: refused. NOTES.md says that a clause that could go with either of two actions is. These
   could go with the second, since the game takes all from "when" onward as one order if it's said
   alone. Without the `unless`, the line is refused with "Which order is that clause for?"
   Seen: it's accepted as "when Scotch holds the towel, go to the counter, unless the cat is in sight"
   and a bare "go to the floor". Add `Scotch: hold the towel for 20 beats` and `drill`, and on beat 5
   Pickle goes down to a cat that he can see.

3. **The inquiry leaves out the dark if the egg was caught while waiting for something else.**

       job 2
       Scotch: after beat 14 is over, go to the garden until you see the cat
       drill
       inquiry

   Right: it says that the cat was close by, but it was too dark for Scotch to see it. He's on the mat,
   and the cat is on the floor from beat 30 to 33. NOTES.md promises this for "an `unless` or `until`
   that would have called off an order that ended in a mishap".
   Seen: he was caught on beat 34, "waiting for somebody to hold the flap", with no word of the dark.
   It's left out for an `unless` too, with `Scotch: after beat 14 is over, go to the mat. wait until
   beat 30 is over. hold the flap for 9 beats unless you see the cat`.

4. **The inquiry says that nobody was going to be in a place where an egg is standing.**

       job 2
       Dippy: go to the counter. when Meg is here, hum
       Meg: when somebody is on the counter, go to the counter
       drill
       inquiry

   Right: no such reason (rule 8). Dippy is on the counter from beat 1 to the end.
   Seen: Meg "was waiting for somebody to be on the counter, which nobody else was going to do.
   Somebody was on the counter on beat 39, but it was too dark for Meg to see it."

5. **The inquiry gets beat 40 wrong.** This is slight.

       Dippy: hum. when beat 39 is over, hum
       Meg: wait for 3 beats. when Dippy hums, knock
       drill
       inquiry

   Right: it tells of the hum on beat 40, which came too late. By NOTES.md it tells the last time that
   the egg noticed the cue, and Meg testifies that she saw Dippy hum on beat 40. Dippy has carried out
   both orders, and so ran out of orders.
   Seen: "Dippy hummed on beat 1, when Meg wasn't ready for it", and "Dippy ran out of time".

### For the owner to decide

These agree with NOTES.md, but could send a player the wrong way.

- **Is bug 4's plan a standoff?** Both eggs wait until the cook comes, and none is reported, since an
  egg that's already in a place doesn't count as "somebody". With "Dippy" for "somebody", it's a
  standoff from beat 2 to 40.
- **Should `after` report a mistake when the real cue came first?** With `Florence: when beat 6 is
  over, whistle` and `Meg: go to the sink. wait until beat 9 is over. after the kettle whistles, hum`,
  the inquiry blames Florence's whistle on beat 7. But Meg heard the kettle on beat 5, and would have
  hummed on beat 10 anyway.
- **Should the inquiry say when the dark made the coast seem clear?** In job 2, with `Scotch: go to the
  counter. when the coast is clear and beat 3 is over, go down`, he drops onto the cat, and it says only
  "That was order 2." With "go down unless you see the cat", it blames the dark.
- **Which of two signals should it tell of?** This is the open question in NOTES.md. With `Dippy: hum.
  go to the stove. wait until beat 10 is over. hum` and `Meg: wait for 2 beats. go to the sink. when
  Dippy hums, knock`, it says that Meg wasn't ready on beat 1. The hum that was meant for her came on
  beat 11, out of earshot, and isn't mentioned.
