# Reviews

## 2027-01-09, at ae8e487

One small bug was found, in names. None was found in the prices, payouts, turns, rivals, saving or changes of hand.

### What was tried

All of it was on the release build in Chromium, with a simulated finger and no real phone.

- Fourteen whole games, with random aims, about 220 changes of hand and 110 reloads, against a model that was written apart in Python. Prices, scores, hands, turns, the dots' colors and the average agreed at each of 1,738 looks. The model chose the rivals' aims for itself. Each game counted once.
- The slips of 216 balls from the browser's own random numbers were evenly spread, and six games with the sound off began no tone.
- Space and Enter held across turns, double taps on the list of hands, each way of closing it, and the scores changing places after a choice.
- Eleven screen sizes from 320 by 568 up, with the widest names. Also the dots at the board's corners, on screens up to 2560 by 1440.
- Names such as `__proto__`, `"\`, "classmates", Hebrew, Arabic, Greek, emoji and invisible characters.
- Two tabs, full storage, saved games with forbidden steps, and one with 5,000 changes of hand.

### Bugs

**1. A Turkish name in other capitals is taken for another person.** This is minor, since it needs an İ or an ı.

- **Input.** Start with İpek, Ben and the rivals Mina and Theo, and roll one ball. Open Friends, change the names to "ipek" and "BEN", press Start, and agree to leave.
- **Right answer.** Both have won 0 of 1 game, since README.md gives each name one record "whatever its capitals".
- **What it did.** "BEN has won 0 of 1 game", but "ipek has no games yet".
- The form also accepts "İpek" with "ipek", "Ali" with "ALİ", and "Işık" with "IŞIK", though no two places may share a name, whatever the capitals. It rightly refuses "Émile" with "éMILE", and "Strauß" with "STRAUSS".

### For the owner to decide

Each of these was seen, and each may be what you want.

1. **Reaching for a hand with the mouse can lose the aim.** At 1280 by 800 the board lies between the sliders and the scores, and pointing at it aims. Ana set line 0 and speed 92 with the sliders, moved the mouse straight to her hand, and changed it. Her aim was then 50 left and speed 73, which is where Space would roll. The ticket says that she keeps her aim, though it's the crossing that moves it, and not the choice.
2. **With storage full, nothing warns that the game isn't saved.** A ball was rolled and paid with no notice. A notice came only once a hand was changed. A reload then lost the game, uncounted. README.md gives this limit, but the player isn't told.
3. **Before the first roll, a change of hand can be lost to another tab.** With the same new game in two tabs, change Ben from sharp to wild in one, and roll in the other. Both then show Ben as sharp, while the form has him as wild.
4. **Agreeing to leave can end a different game.** Leave "Leave this game?" open in one tab. In another, finish that game and roll a ball of the next. Agreeing in the first tab then counts the newer game as a loss.
5. **Names that look alike, or look empty, are accepted.** "D'Arcy" and "D’Arcy" have separate records, as do "Ana" and "Ana" with a zero-width space. "Νίκος" can play beside "ΝΙΚΟΣ", which is how Greek writes it in capitals. A lone zero-width space passes for a name.
