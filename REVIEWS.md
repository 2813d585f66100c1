# Reviews

## 2027-01-09, at ae8e487

One small bug was found, in names. None was found in the prices, payouts, turns, rivals, saving or changes of hand.

### What was tried

All of it was on the release build in Chromium, with a simulated finger and no real phone.

- Fourteen whole games, with random aims, about 220 changes of hand and 110 reloads, against a model that was written apart in Python. Prices, scores, hands, turns, the dots' colors and the average agreed at each of 1,738 looks. The model chose the rivals' aims for itself. Each game counted once.
- The slips of 216 balls from the browser's own random numbers were evenly spread, and six games with the sound off began no tone.
- Space and Enter held across turns, double taps on the list of hands, each way of closing it, and the scores changing places after a choice.
- Eleven screen sizes from 320 by 568 up, with the widest names. Also the dots at the board's corners, on screens up to 2560 by 1440.
- Names such as `__proto__`, `"\`, "classmates", Hebrew, Arabic, Greek, emoji and invisible characters.
- Two tabs, full storage, saved games with forbidden steps, and one with 5,000 changes of hand.

### Bugs

**1. A Turkish name in other capitals is taken for another person.** This is minor, since it needs an İ or an ı.

- **Input.** Start with İpek, Ben and the rivals Mina and Theo, and roll one ball. Open Friends, change the names to "ipek" and "BEN", press Start, and agree to leave.
- **Right answer.** Both have won 0 of 1 game, since README.md gives each name one record "whatever its capitals".
- **What it did.** "BEN has won 0 of 1 game", but "ipek has no games yet".
- The form also accepts "İpek" with "ipek", "Ali" with "ALİ", and "Işık" with "IŞIK", though no two places may share a name, whatever the capitals. It rightly refuses "Émile" with "éMILE", and "Strauß" with "STRAUSS".

### For the owner to decide

Each of these was seen, and each may be what you want.

1. **Reaching for a hand with the mouse can lose the aim.** At 1280 by 800 the board lies between the sliders and the scores, and pointing at it aims. Ana set line 0 and speed 92 with the sliders, moved the mouse straight to her hand, and changed it. Her aim was then 50 left and speed 73, which is where Space would roll. The ticket says that she keeps her aim, though it's the crossing that moves it, and not the choice.
2. **With storage full, nothing warns that the game isn't saved.** A ball was rolled and paid with no notice. A notice came only once a hand was changed. A reload then lost the game, uncounted. README.md gives this limit, but the player isn't told.
3. **Before the first roll, a change of hand can be lost to another tab.** With the same new game in two tabs, change Ben from sharp to wild in one, and roll in the other. Both then show Ben as sharp, while the form has him as wild.
4. **Agreeing to leave can end a different game.** Leave "Leave this game?" open in one tab. In another, finish that game and roll a ball of the next. Agreeing in the first tab then counts the newer game as a loss.
5. **Names that look alike, or look empty, are accepted.** "D'Arcy" and "D’Arcy" have separate records, as do "Ana" and "Ana" with a zero-width space. "Νίκος" can play beside "ΝΙΚΟΣ", which is how Greek writes it in capitals. A lone zero-width space passes for a name.

## 2027-01-09, a second look, at fb94440

One more small bug was found, in the controls between friends' turns. The code hasn't changed since the review above, so its bug is still open too.

### What was tried

Again it was the release build in Chromium, with simulated fingers and pen, and no real tablet or screen reader.

- Fifteen whole games against a new model in Python, for what the first review didn't compare. Every line of the log, the chart's bands, the last green arrows, and the results' places, expected stickers, luck, percentages and named hands all agreed.
- About 6,800 random clicks, taps, keys, resizes and reloads in pairs of tabs, which finished or left 68 games. There was no error, no ball rolled behind a dialog or a list, and the records gained one game per person each time.
- Two fingers at once, a pen, sliders and keys held across turns, a press dragged off the board, and Enter held on Start.
- Coming back by the Back button to a game that had since been finished, and whole games with storage blocked or full.
- The list of hands on nine phone and tablet sizes, high-contrast colors, what a screen reader is given, and a processor slowed six times.

### Bugs

**1. A press from before a friend's turn can replace their aim.** This is minor, since the dots move with it and it rolls nothing. But children who share a tablet could meet it, and the old aim is lost.

- **Input.** On a touch screen of 820 by 1180, start with Ana, Ben, Cy and Di. Ana rolls, and while her ball is on its way she rests a finger on the board's top left corner. On his turn, Ben taps the Apple, at line 0 and speed 34. Ana's finger then shifts by one pixel.
- **Right answer.** Ben's aim stays on the Apple. README.md says "Your aim is where you left it", and the friends' ticket says that between turns "no press is kept for later". The page does ignore her finger until Ben touches the screen.
- **What it did.** His aim jumped to her finger, at 46 left and speed 95, with "100% miss".
- **The sliders do it with just one finger, or a mouse.** While Ana's ball is on its way, press the Line slider near its left end and hold it. Nothing moves, which is right. Once it's Ben's turn, shift a few pixels and let go. His line went from 14 right to 34 left. An arrow key that's held from between turns moves it too.

### For the owner to decide

Each of these was seen, and each may be what you want.

1. **A click with the mouse at rest rolls somewhere other than the dots.** Ana clicks the Apple and leaves the mouse there. Ben's turn shows his own aim, with 38% for the Heart. He clicks without moving, and the ball goes at the Apple. The dots move only as the button goes down. A click does mean "roll here", but the ticket says that the dots on show are those of the ball that he would roll.
2. **Scrolling a phone down to the scores can lose the aim.** At 390 by 844, a swipe that begins in the middle of the Speed slider scrolls the page, and also changed the speed from 92 to 60. One that begins on the alley doesn't scroll, and aims once it reaches the board.
3. **With storage full or blocked, a notice covers Play again and Back to the alley.** With four people, "Your changes couldn't be saved on this device" lies over both at 1280 by 800, 390 by 844 and 844 by 390. It was still there after 15 seconds, and Dismiss clears it. The ticket asks for both buttons to be in view.
4. **A pen rolls as soon as it's lifted from the board,** as a mouse does, where a finger only aims. The help says "On a touch screen, drag to aim and then press Roll", so a child with a stylus may spend a ball by mistake.
5. **Roll does nothing while another finger is on the board.** Aiming with one hand and tapping Roll with the other rolled no ball.
6. **The prices and the chart's key depend on seeing them.** A screen reader is given the alley as one picture, and a basket's name with its price only for the current aim and the latest hits. In high-contrast colors, the chart keeps its colors and its key loses them.
