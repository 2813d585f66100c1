# The Falling Prices Alley

A game for one player at a school fair. You and three rivals roll balls up a ramp at eleven baskets, whose prizes drop whenever anyone hits them. Everyone has nine balls, and the most stickers wins.

    stet run --watch    # serves it at http://127.0.0.1:8080
    stet test           # runs the tests, some of them in Chromium
    stet release        # writes the site to site/dist

It's written in Stet, whose pages are experimental, and it has only been tried in Chromium. It needs Node 22.15 or later to build.

## How to play

- **Aim and roll.** Point at the board and click. Or use the arrow keys and Space, or the Line and Speed sliders and Roll. A finger only aims, so press Roll afterward.
- **Read the dots.** Your ball comes down on one of fifty dots, all equally likely. Each has the color of the basket that it ends in, after any bounces off the rims. The arrow's tremble is only for show, and can't be timed.
- **Pick your moment.** You roll the first ball of a game. After that, the rivals roll at set times and the round waits for you. You can follow a rival into a bargain before their ball lands, or wait for their hits to push another price up.
- **See how you did.** The results split each score into what its aims were worth and what was luck. The browser keeps your wins and best score against each of three sets of rivals. A shared first place is a win, and a game that's left or reloaded isn't kept.

## The rules that it keeps

These are proved, for the code in site/src/rules:

- Prices are whole numbers of at least 1, and always add up to 200.
- A hit takes half of that basket's price, rounded down, so a price of 1 stays at 1. Those stickers are shared among the three other baskets that have gone longest without a hit, with any odd ones going to those that have waited longer. No other price moves, and a miss moves none.
- A ball keeps the prices from the moment of its release. When it lands, its owner gets the kept price of its basket, or nothing for a miss, and nobody else's score changes.
- A rival rolls with the aim that has the highest expected winnings, under its own wobble and at the prices of that moment, out of every aim that you could set. That aim is the same whatever slip the ball then gets.
- A round ends only when each of the four children has landed exactly one ball in it.

These are only tested:

- Where a ball goes: that every basket's rim can bounce a near miss into a neighbor, and that the basket that pays is the one that the ball is drawn dropping into. The proofs take a throw's ending as given.
- That each wobble is centered on the aim and as wide as it says, that the rivals take turns at going first, and that balls land and the game ends.
- All that the page shows and does. That includes the tags showing the prices that a ball is paid at, the dots and odds, the scores, the chart, the results, the saved records and the controls.

Each slip is drawn with the browser's random numbers, whose evenness isn't tested. Tests check which sounds are due and that they play without an error, but nobody has listened to them.

## The code

| In site/src | What's there |
|-|-|
| rules/ | The game, as plain values and functions with their claims |
| session.stet | The game in play, its clock, and the only random draw |
| scene/ | The SVG picture |
| panels/ | The HTML around it |

Of Stet's parts, it uses the look, icons, dialogs, shortcuts and, for the results, the data table. The live scoreboard is a plain list, since each child's row is a strip of stickers with no columns to head. Toasts were left out because they'd cover the board, so the latest balls are in a log beside it. Tooltips were left out because the odds have to show on a touch screen too.
