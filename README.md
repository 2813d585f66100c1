# The Falling Prices Alley

This is a game at a school fair, for a solo player or for up to four friends on one screen. Four children roll balls up a ramp at eleven baskets, which pay stickers. A hit moves half of that basket's price to other baskets, so the best target keeps moving. Everyone has nine balls, and whoever has the most stickers wins. The computer plays any child who isn't a person, as a rival.

## Start it

You need Stet, and Node 22.15 or later. Run this in the project's folder, and open http://127.0.0.1:8080.

    stet run --watch

## Play it

The fifty dots show where your ball could come down, and all are equally likely. Each has the color of the basket that the ball would end in, after any bounces off the rims. The more your hand wobbles, the wider they spread. The rings show where the rivals are aiming.

To aim and roll, point at the board and click. You can also use the arrow keys and Space, or the Line and Speed sliders and Roll. With a finger or a pen, touch the board to aim and then press Roll.

Try this as your first ball:

1. Set Line to center and Speed to 34. The dots gather on the Apple, and the odds give 96% for 10 stickers and 4% for a miss.
2. Press Roll. Unless you miss, you win 10 stickers.
3. Look at the prices. The Apple has dropped from 10 to 5, and the Crown, the Moon and the Rocket have risen to 32, 26 and 25.

The rivals then roll at set times, and each round waits for you. A ball earns the price that was showing when it was rolled. So you can follow a rival into a bargain before their ball lands, or wait for their hits to push another price up.

Choose Little ones, Classmates or Big kids for other rivals, or choose Friends to share the screen.

## What's proved and what's only tested

This is the outline. Each rule further down that's proved ends with *Proved*, and the others are only tested.

| Subject | Proved | Only tested |
|-|-|-|
| Prices | They add up to 200, and a hit moves them by the rule. | The tags and the chart show them. |
| Balls | A ball is paid the price at its release, and can't be taken back. | It's paid for the basket that it's drawn dropping into. Every rim can bounce a near miss into a neighbor. |
| Chance | Each ball gets one fresh draw among fifty slips, and the odds count those slips. | The slips are centered and as wide as they should be, and come up evenly. |
| Rivals | They take the best aim for their hand, and the coming slip has no say in it. | They roll at their set times, and their rings show their aims. |
| Turns | People roll in order, and balls count in the order that they come to rest. | The game ends, and the page plays the game that the rules describe. |
| Friends | Just the valid set-ups are accepted, and a change of hand changes nothing else. | Names are measured and compared rightly, and a choice of hand reaches the right person. |
| Saving | A saved game reads back as it was, and can't break the rules of play. | The page saves when it should, in two tabs and with storage full, and older saves open. |
| Records | Counting a game adds it once to the record of each person in it. | Each game is counted exactly once, in the right records. |
| Sound | No tone begins while the sound is off or suspended. | Sound wakes, and nothing plays late. |
| The page | Only referee.stet can change, save or count the game. | Every press does what the rules say. The dots stand out, and the scores and results are right and fit the screen. |

## The rules

A *person* is a solo player or a friend. Each child has one of four *seats*, which the friends' form calls Place 1 to Place 4. A *hand* is how much a child wobbles, and there are six, from sharp to very wild. Each hand has fifty *slips*, or ways to miss the aim, which show as the dots. The *alley* is the whole picture, and the *board* is the part with the baskets.

### Prices and balls

- Prices are whole numbers of at least 1, and always add up to 200. *Proved.*
- A hit takes half of that basket's price, rounded down, so a price of 1 stays at 1. Those stickers are shared among the three other baskets that have gone longest without a hit, and any odd ones go to those that have waited longer. No other price moves, and a miss moves none. The chart and the log are given these same prices. *Proved.*
- Each ball gets one fresh, unaltered draw among all fifty slips as it's released. A basket's chance is the share of the slips that end in it. *Proved.*
- A ball keeps the prices and the hand from the moment of its release, and can't be changed or taken back. It pays its owner the kept price of its basket, or nothing for a miss, and nobody else's score changes. *Proved.*
- A rival takes the aim that wins the most on average, for their hand and the prices at that moment, out of every aim that you could set. The coming slip has no say in that aim, or in which rival rolls. *Proved.*

### Turns and scores

- Nothing moves before a person's first roll. Only the person whose turn it is can roll, and a turn has no time limit. *Proved.*
- People go from left to right in round 1, and in each later round whoever went first goes last. The first turn begins with the round, and each other when the previous person's ball has landed, so two people's balls are never on their way at once. *Proved.*
- After the game's first ball, rivals wait for nobody. They roll 2.4, 4.8 and 6 seconds into each round, as far as there are rivals, and take turns at going first as people do.
- Balls count in the order that they come to rest, and none counts before it has. If any has come to rest, the clock's next step counts one. Of two that rest in the same millisecond, the one rolled from further left counts first. *Proved.*
- A round ends when each child has landed exactly one ball in it, and the game is over when each has landed nine. *Proved.*
- A score is the sum of what that child's balls were paid. A child has first place just when nobody has more. *Proved.*
- The results split each score into what its aims were worth and what was luck. Each ball is judged against the best aim for the hand that rolled it.
- The results name the hand that each friend rolled with, or say "their hands" if there was more than one. Finding that hand is *proved*.

### What's on show

- On a person's turn, the page is given the hand of the ball that they would roll, for its dots and odds. *Proved.*
- A ball that's been rolled keeps its dots and odds until the next turn.
- Nothing hides a dot or the cross. A price tag that they'd touch steps aside, on a cord of its basket's color. If anyone's hand is wilder than fair, the alley is a little smaller, to leave room for their dots.
- The arrow's tremble is only for show, and can't be timed.
- Each rival's ring shows their aim and their hand, in their own color and pattern, with their initial on a stalk. It's tinted once their ball is rolled.
- A new game brings the alley into view, by scrolling the page to its top. The results' buttons are in view too.

### Aiming and pressing

- Your aim is the last one that you set by slider, key, finger, pen, click or roll, and at first it's line 14 and speed 57. It lasts until the page is reloaded, and a friend's goes with their name into the next game.
- Pointing with the mouse only borrows the dots, and they go back to your aim when it leaves the board.
- A click rolls only if the dots are at the pointer, both as the button goes down and as it's let go. Otherwise it brings them there, and the next click rolls. A press that's dragged off the board isn't a click.
- On the board, a finger or a pen only aims, and only while it touches.
- Among friends, nobody can aim or roll between turns, and a press counts only in the turn in which it began. An *old press*, which went down earlier or in an earlier game, neither aims nor rolls until it's lifted. New presses still aim meanwhile. A solo player may aim at any time.

### Friends

- Friends opens a form for the *set-up*, in which each seat holds a person with a name and any hand, or one of the nine rivals with their usual hand. An unfinished game stands still behind the form, and is left only on Start, after the usual question. Cancel changes nothing, and nor does Keep playing, which also closes the form.
- A set-up is accepted just when it has at least two people, and four different names that each have something visible and at most 10 characters. *Proved.*
- The spaces at a name's ends are dropped, and otherwise it shows as typed. A letter with its accents is one character, and so is an emoji.
- When names are compared, capitals and invisible characters are ignored, and i, I, İ and ı are one letter. The unseen parts of a flag still count, so England's isn't Scotland's.
- The last set-up that was started is remembered, with any changes of hand. It fills the form, and while Friends is chosen, New game, Play again and a later visit use it. If a hand is changed after another tab has put someone else in that seat, this game's set-up is remembered instead.
- A friend's hand can be changed to any of the six on anyone's turn, until the game is over, and nobody else's can. That changes no other hand, name, ball, price, time or turn, nor whose record the game counts for. *Proved.*
- You change a hand beside the name in the scores, which asks nothing and pauses nothing. A game that's waiting for Carry on takes the change, and goes on waiting.
- Choosing a hand never aims or rolls, and nor does a click on the alley that closes the list. After a choice by mouse, Space rolls. A hand that was reached by the keyboard keeps the focus, with Space and the arrows.
- A wide name wraps, to leave the hand whole. On a narrow scoreboard the button leaves out the word "aim".

### Records

- The browser keeps a record of games, wins and best score. A solo player has one against each of the three sets of rivals. A friend has one under their name, whatever their seat or hand and however it's typed. Games with friends never change the solo records. A best of 0 isn't shown.
- Counting a game adds one game to the record of each person in it, and touches no other. A finished game adds a win for first place among all four, shared or not, and can raise a best score. A game that's left does neither. *Proved.*
- A game is counted exactly once, when it's finished or when it's left after its first roll, by New game or by choosing other children to play with.
- If a friend's name was saved under several spellings, their games and wins are added, as far as a count can go, and the highest best is taken. The adding is *proved*.

### Saving

- After a reload or on a later visit, an unfinished game is there as it was at its latest release, landing or change of hand, and waits for Carry on. Otherwise a new game opens, with the children last chosen.
- A saved game reads back just as it was saved, with its names, hands, turn, clock and prices, and every ball's slip. Even one that was tampered with keeps the proved rules of play, or else isn't read. *Proved.*
- A saved game or set-up that can't be read, or that breaks a rule, is dropped uncounted. That includes a game in which a ball or a rival is overdue, and names that the form would refuse. The records are saved apart from it, and stay.
- If the browser refuses to save, the game still plays. Its older copy is removed, so that a reload can't take back a ball.
- A browser has one game, which belongs to the tab that last rolled or carried on. Only that tab can play it or count it. Any other shows it paused, and can take it over by Carry on, or leave it for a loss.

### Sound

- A roll, a rim or a landing begins no tone while the sound is off, or while the browser says that it's suspended. *Proved.*
- If the browser suspends the sound, the next press that rolls, carries on or turns sound on wakes it. So does closing the help or the question about leaving. What fell due in the silence is never played.

## Limits

**Pressing**

- Any move of the mouse is pointing, even by one pixel, so a jiggle before a click lets it roll.
- While an old press holds a slider, its knob can lag until it's moved or lifted. The aim and the words beside it are right.
- A swipe that begins on a slider or the alley may aim. Roll needs the other fingers lifted.
- The browser lets one finger at a time work a slider, and once a finger has begun to scroll the page, no other can aim until it's lifted.

**Names and sight**

- Accents and look-alike characters make different names, such as "Zoe" and "Zoë", or "D'Arcy" and "D’Arcy".
- Reading all the prices needs sight, and the chart's key needs its colors.

**Storage and tabs**

- While the browser refuses to save, a result is lost, and tabs can't see each other's games. The game is lost uncounted if the page is reloaded or another tab saves one. The notice about storage doesn't come for such a game, and can cover the results' buttons until it's dismissed.
- Someone who clears the storage can dodge a loss, and one who edits it can swap their game for any other that keeps the rules. A browser that's killed may forget its last minute of saves.
- Two tabs can't play two games. A tab that's showing results gives them up when another begins a game, and agreeing to leave ends whichever game the browser has by then.
- Changing a hand in a paused tab saves the game from there, so the tab that was playing then waits for Carry on too. Before the first roll, another tab can undo a change of hand.
- A browser has no lock on its storage. If two tabs both move within a few milliseconds, as only a script is likely to manage, one's move may be lost, or the game counted by both.

**Proofs and tests**

- The proofs take as given where a throw ends and how often it bounces, each hand's slips, and which hand each rival has. They trust the browser's random numbers to be even, and Stet's pages, which are experimental, to behave as documented.
- They say nothing of what's drawn or written, of whether the page runs the clock and passes on your choices, or of when it saves or counts a game. They don't stop referee.stet from throwing away a roll once it has seen the slip, so that file is kept short.
- They don't rule out an error that stops the code partway, except in adding a result to a record. No proved rule holds only because the code checks its own answer.
- The page has only been tried in Chromium, with simulated fingers and pen. The tests use random numbers of their own, and nobody has listened to the sounds.
- Every aim of every hand is tried against the tags' places, but the pixels are checked for only 15 aims with a fair hand, and a few with the sharpest and the wildest.

## The code

    stet test           # runs the tests, some of them in Chromium
    stet test --scripts # also checks the built page's pixels, sound and pen, with Python
    stet prove          # proves the claims
    stet release        # writes the site to site/dist

| In site/src | What's there |
|-|-|
| rules/ | The game, as plain values and functions with their claims |
| referee.stet | The game in play, the only random draw, and when a game is saved or counted |
| saved_game.stet, records.stet | The unfinished game and the records, in the browser's storage |
| clock.stet | The frames that run the game, and the sounds that fall due |
| on_show.stet, session.stet | What the page shows of the game |
| input/presses.stet | What each key, mouse button, finger and pen does |
| input/aims.stet, input/old_presses.stet | Each person's aim, and the turn in which each press began |
| scene/ | The SVG picture |
| panels/ | The HTML around it |

A file's tests are beside it. Those that span several files are named for their subject, such as fair_play.tests, which follows whole games on the page against the rules. The steps that tests share are in helpers.tests, and those of the scripts are in test/support.

The claims about a ball's prices and hand, a rival's aim, and the order of turns and landings are on the type `Game`, so they also cover methods that are added later. The one about a ball's prices and hand doesn't cover a plain function that's added to game.stet.

Some saved words differ from the names in the code, because browsers already hold them. A very wild hand is saved as "anywhere". The last *lineup*, which is a set of rivals or a set-up, is under "rivals", and the last set-up is under "friends". The solo records are under "records", and the friends' are under "people".

Of Stet's parts, the page uses the look, icons, dialogs, shortcuts, the menus' select for the hands in the scores, and the data table for the results. The live scoreboard is a plain list, since each child's row is a strip of stickers with no columns to head. Toasts were left out because they'd cover the board, so the latest balls are in a log beside it. Tooltips were left out because the odds and the chart's key have to show on a touch screen too. The friends' form uses the browser's own selects, since its options are plain words. The scores don't, since they have to tell a choice by mouse from one by key.
