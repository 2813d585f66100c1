# The Falling Prices Alley

A game at a school fair, for one player or for up to four friends on one screen. Four children roll balls up a ramp at eleven baskets, whose prizes drop whenever anyone hits them. Everyone has nine balls, and the most stickers wins.

    stet run --watch    # serves it at http://127.0.0.1:8080
    stet test           # runs the tests, some of them in Chromium
    stet test --scripts # also checks the built page's pixels, sound and pen, with Python
    stet release        # writes the site to site/dist

It's written in Stet, whose pages are experimental, and it has only been tried in Chromium. It needs Node 22.15 or later to build.

## How to play

- **Aim and roll.** Point at the board and click. Or use the arrow keys and Space, or the Line and Speed sliders and Roll. A finger or a pen only aims, and only while it touches, so press Roll afterward.
  - A click rolls only if the dots are at the pointer, both as the button goes down and as it's let go. Otherwise it brings them there, and the next click rolls.
  - Pointing only borrows the dots. When the mouse leaves the board, the aim goes back to the last one that you set by slider, key, finger, pen, click or roll, or else to line 14 and speed 57. A press that's dragged off the board isn't a click.
- **Read the dots.** Your ball comes down on one of fifty dots, all equally likely. Each has the color of the basket that it ends in, after any bounces off the rims. Nothing hides a dot or the cross. A price tag that they'd touch steps aside, on a cord of its basket's color. The arrow's tremble is only for show, and can't be timed.
- **Read the rings.** Each rival's ring shows their aim and their wobble, in their own color and pattern, with their initial on a stalk. It's tinted once their ball is rolled.
- **Pick your moment.** You roll the first ball of a game. After that, the rivals roll at set times and the round waits for you. You can follow a rival into a bargain before their ball lands, or wait for their hits to push another price up.
- **See how you did.** The results split each score into what its aims were worth and what was luck. The browser keeps your wins and best score against each of three sets of rivals. A shared first place is a win, and a best of 0 isn't shown.
- **Leave, and it's a loss.** A game that's left after its first roll, by New game or by choosing other rivals, counts as played and not won against its own rivals. It doesn't change your best score.
- **Come back to it.** After a reload or on a later visit, an unfinished game is there as it was at its latest release, landing or change of hand, and waits for Carry on. Otherwise a new game opens, against the rivals last chosen.
- **A new game brings the alley into view,** by scrolling the page to its top.

## Playing with friends

- **Set up.** Friends opens a form with the four places, left to right. Each holds a person, or one of the nine rivals with their usual hand. Two to four must be people, each with a name and any of the six hands. An unfinished game stands still behind the form, and is left only on Start, after the usual question. Cancel changes nothing, and nor does Keep playing, which also closes the form.
- **Names** have 1 to 10 characters, once the spaces at their ends are dropped. A letter with its accents is one character, and so is an emoji. A name with nothing visible in it is refused, as an empty one is. Names show as typed.
- **No two places may share a name.** Capitals and invisible characters are ignored, and i, I, İ and ı are one letter. The unseen parts of a flag still count, so England's isn't Scotland's.
- **The last set-up that was started is remembered,** with any changes of hand. It fills the form, and while Friends is chosen, New game, Play again and a later visit use it.
- **Take turns.** In round 1 people go from left to right, and each later round begins with the next person to the right. The first turn begins with the round, and each other when the previous person's ball has landed. A turn has no time limit. Between turns nobody can aim or roll.
- **A press counts only in the turn in which it began.** A finger, pen, mouse button or key that went down earlier, or in an earlier game, neither aims nor rolls until it's lifted. New presses still aim meanwhile. Someone who plays alone may aim at any time.
- **Your aim is where you last set it,** at first line 14 and speed 57. It goes with your name into the next game, until the page is reloaded. The dots and odds are for the hand of the person whose turn it is. If anyone's hand is wilder than fair, the picture is a little smaller, to leave room for their dots.
- **Change a hand** where it's shown, beside the name in the scores. Any person's can be changed to any of the six, whoever's turn it is, until the game is over. That asks nothing, pauses nothing and costs no turn. Rivals keep their hands, and so does someone who plays alone.
  - A ball that's been rolled keeps the hand that rolled it, and so do its dots and odds, until the next turn.
  - The new hand goes into the remembered set-up. If another tab has since put someone else in that place, this game's set-up is remembered instead.
  - Choosing never aims or rolls, and nor does a click on the alley that closes the list. After a choice by mouse, Space rolls. A hand that was reached by the keyboard keeps the focus, with Space and the arrows.
  - A wide name wraps, to leave the hand whole. On a narrow scoreboard the button leaves out the word "aim".
  - A game that's waiting for Carry on takes the change, and goes on waiting.
  - The results name the hand that each person rolled with, or say "their hands" if there was more than one. Each ball is judged against the best aim for the hand that rolled it.
- **Rivals don't wait,** once the game's first ball is rolled. One rolls 2.4 seconds into each round. Two roll at 2.4 and 4.8 seconds, the left one first in odd rounds and the right one first in even rounds.
- **Each name has a record** of games, wins and best score, whatever its place or hand, and however it's typed. If it was once saved under several spellings, their games and wins are added, and the higher best is taken. A win is first place among all four, shared or not. A started game that's left is a loss for each person. These games never change the records against the three sets of rivals.

## Saving

- A saved game or set-up that can't be read, or that breaks a rule, is dropped uncounted. That includes one whose names the form would now refuse. The records are saved apart from it, and stay.
- If the browser refuses to save, the game still plays. Its older copy is removed, so that a reload can't take back a ball. A reload before the next good save then loses the game uncounted, and a result that can't be saved is lost too.
- Someone who clears the browser's storage can still dodge a loss, and one who edits it can swap their game for any other that keeps the rules. A browser that's killed may forget its last minute of saves.

**A browser has one game, and it belongs to the tab that last rolled or carried on.** Only that tab can play it or count it. Any other shows it paused, and can take it over by Carry on, or leave it for a loss. That has these limits:

- Changing a hand in a tab that shows the game paused saves it from there, so the tab that was playing then waits for Carry on too.
- Two tabs can't play two games. A tab that's showing results gives them up when another begins a game.
- A browser has no lock on its storage. If two tabs both move within a few milliseconds, as only a script is likely to manage, one's move may be lost, or the game counted by both.
- While the browser refuses to save, the tabs can't see each other's games. An unsaved game is dropped uncounted if another tab then saves one.

## Sound

If the browser suspends the sound, the next press that rolls, carries on or turns sound on wakes it. So does closing the help or the question about leaving. What fell due in the silence is never played.

## Limits

- Other accents and look-alike characters still make different names, such as "Zoe" and "Zoë", or "D'Arcy" and "D’Arcy".
- Any move of the mouse is pointing, even by one pixel, so a jiggle before a click lets it roll.
- While an old press holds a slider, its knob can lag until it's moved or lifted. The aim and the words beside it are right.
- A swipe that begins on a slider or the alley may aim. Roll needs the other fingers lifted.
- The browser lets one finger at a time work a slider, and once a finger has begun to scroll the page, no other can aim until it's lifted.
- The notice about storage doesn't come for a game that's lost because it couldn't be saved, and can cover the results' buttons until it's dismissed.
- Before the first roll, another tab can undo a change of hand. Agreeing to leave ends whichever game the browser has by then.
- Reading all the prices needs sight, and the chart's key needs its colors.

## The rules that it keeps

A *hand* is how much a child wobbles, from sharp to very wild. Each hand has fifty *slips*, or ways to miss the aim, which show as the fifty dots. A ball gets one of them as it's released.

These are proved for the code in site/src/rules:

- Prices are whole numbers of at least 1, and always add up to 200.
- A hit takes half of that basket's price, rounded down, so a price of 1 stays at 1. Those stickers are shared among the three other baskets that have gone longest without a hit, with any odd ones going to those that have waited longer. No other price moves, and a miss moves none.
- The chart and the log are given the same prices that the game had.
- A ball keeps the prices and the hand from the moment of its release, and can't be changed or taken back. When it lands, its owner gets the kept price of its basket, or nothing for a miss. Nobody else's score changes.
- A rival takes the aim that wins the most on average, for their hand and the prices at that moment, out of every aim that you could set. The coming slip has no say in that aim, or in which rival rolls.
- Only the person whose turn it is can roll, and waiting never rolls for them. Two people's balls are never on their way at once. Nothing moves before a person's first roll.
- People go from left to right in round 1, and in each later round whoever went first goes last. It's always somebody's turn, unless a person's ball is on its way or they've all rolled in this round.
- Balls count in the order that they come to rest, and none counts before it has. If any has come to rest, the clock's next step counts one. Of two that rest in the same millisecond, the one rolled from further left counts first.
- A round ends when each of the four children has landed exactly one ball in it, and the game is over when each has landed nine.
- A score is the sum of what that child's balls were paid. A child has first place if nobody has more, and only then.
- A set-up is accepted if it has at least two people and four different names that each have something visible and at most 10 characters, and otherwise it's refused. Counting characters, and telling what's visible and which names are the same, are only tested.
- A friend's hand can be changed to any of the six until the game is over, and nobody else's can. That changes nothing else: no other hand, name, ball, price, time or turn, nor whose record the game counts for.
- On a person's turn, the page is given the hand of the ball that they would roll, for its dots and odds.
- The chance that's worked out for a basket is the share of the fifty slips that end in it.
- If a person rolled every ball with one hand, the results are given that hand to name. Otherwise they're given none.
- A saved game reads back just as it was when it was saved, with its names, hands, turn, clock and prices, and every ball's slip. Even one that was tampered with keeps all these rules, or else isn't read.
- Counting a game adds one game to the record of each person in it, and touches no other record. A finished game adds a win for first place, and can raise a best score. A game that's left does neither. Finding the right record for a name or a set of rivals is only tested.
- A friend's record has the sum of the games, and of the wins, that are saved under any spelling of their name, as far as a count can go, and the highest of those best scores. Telling which saved spellings are theirs is only tested.

These are proved for the page, in app.stet, referee.stet and sound.stet:

- Each ball, yours or a rival's, gets one fresh draw among all fifty slips, and the draw isn't altered. A ball from a saved game keeps the slip that it had.
- Only referee.stet can change, save or count the game.
- A roll, a rim or a landing begins no tone while the sound is off, or while the browser says that it's suspended.

The proofs stop here:

- They take as given where a throw ends and how often it bounces, each hand's fifty slips, and which hand each rival has.
- They say nothing of what's drawn or written on the page, or of whether it runs the clock and passes on your aim or your choice of hand.
- They don't say when a game is saved or counted, and don't stop referee.stet from throwing away a roll once it has seen the slip. Stet couldn't prove a claim about the variable that holds the game, so that file is kept short.
- They don't rule out an error that stops the code partway, except in adding a result to a record, whatever numbers were saved. None of the rules above holds only because the code checks its own answer.
- Those about the page trust Stet's pages, which are experimental, to behave as they're documented to, and the browser's random numbers to be even.

For whoever changes the code: the claims about a ball's prices and hand, a rival's aim, and the order of turns and landings are on the type `Game`, so they also cover methods that are added later. The one about a ball's prices and hand doesn't cover a plain function that's added to game.stet.

These are only tested:

- Where a ball goes: that every basket's rim can bounce a near miss into a neighbor, and that the basket that pays is the one that the ball is drawn dropping into.
- That each hand's slips are centered on the aim and as wide as they should be, that the rivals roll at their set times and take turns at going first, and that the game ends.
- That the page plays the game that the rules describe. site/src/fair_play.tests follows whole games, reads each ball's slip from where it's drawn coming down, and checks that every child gets large slips as often as small ones. That uses the tests' random numbers, and not a browser's.
- That no press both makes the dots jump and rolls the ball, and that the mouse gives back the aim as it leaves the board. site/src/gestures.tests checks both over gestures that are drawn at random.
- That nothing pressed before a friend's turn changes their aim or rolls their ball. site/src/old_presses.tests holds a mouse, a finger or a key on each control, and test/pen.py a pen. That script also compares a pen's strokes with a finger's. The fingers and the pen are simulated.
- That two names are the same just when their letters are, and that records which were saved under older spellings are found, with each game counted once.
- That a choice in the scores reaches the right person and the remembered set-up, by mouse, finger and keyboard, and never aims or rolls.
- That the page saves at each release, landing and change of hand, waits for Carry on, and counts a finished or left game exactly once, through reloads, in two tabs and when storage is full, and keeps friends' records apart from the three others. Also that a saved game is dropped if a ball or a rival is overdue in it.
- That the dots and the cross show, and stand out. Every aim of every hand is tried against the tags' places, and test/dots.py looks at the pixels of 15 aims with a fair hand, and a few with the sharpest and the wildest.
- That a game which was saved before friends could play comes back, and plays on as it would have, and that one with friends comes back unless its names are now refused.
- That suspended sound wakes, and that nothing plays late. test/sound.py suspends it in Chromium, and measures what comes out.
- All that the page shows and does. That includes the tags showing the prices that a ball is paid at, each rival's ring showing their own best aim, the dots and odds, the scores, the chart, the results with their split of judgment from luck, the saving of records, the friends' form, that names and hands fit, that a new game's alley and the results' buttons are in view, and the controls, which ignore aims and presses between turns.

Tests check which sounds are due and that something comes out, but nobody has listened to them.

## The code

| In site/src | What's there |
|-|-|
| rules/ | The game, as plain values and functions with their claims |
| referee.stet | The game in play, the only random draw, and when a game is saved or counted |
| saved_game.stet | The unfinished game in the browser's storage, as the steps of rules/diary.stet |
| session.stet | The clock and each person's aim |
| presses.stet | Which turn each finger, pen, mouse button and key went down in |
| scene/ | The SVG picture |
| panels/ | The HTML around it |

Of Stet's parts, it uses the look, icons, dialogs, shortcuts, the menus' select for the hands in the scores and, for the results, the data table. The live scoreboard is a plain list, since each child's row is a strip of stickers with no columns to head. Toasts were left out because they'd cover the board, so the latest balls are in a log beside it. Tooltips were left out because the odds and the chart's key have to show on a touch screen too. The friends' form uses the browser's own selects, since its options are plain words. The scores don't, since they have to tell a choice by mouse from one by key.
