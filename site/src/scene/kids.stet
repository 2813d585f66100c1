// The four children, seen from behind, with their names and scores on their shirts.
import unicode
import ../on_show { lately_landed }
import ../rules/children { Child, Rival, Seat, seat_count }
import ../rules/game { Game }
import ./balls { PosedBall }
import ./layout { moved_to, starting_spot }
import ./pose { Pose, radius_when_held }

// Each is a path that's added to a round head.
table Hair | path: Str {
  short    | ""
  bunches  | "M -43 2 a 11 11 0 1 0 22 0 a 11 11 0 1 0 -22 0 M 21 2 a 11 11 0 1 0 22 0 a 11 11 0 1 0 -22 0"
  bun      | "M -11 -24 a 11 11 0 1 0 22 0 a 11 11 0 1 0 -22 0"
  bob      | "M -24 -4 L -28 20 Q 0 28 28 20 L 24 -4 Z"
  tufts    | "M -17 -16 l -3 -14 l 11 7 l 5 -11 l 7 10 l 10 -8 l 1 11 l 10 -2 l -6 10 Z"
  curls    | "M -22 10 a 9 9 0 0 1 -3 -16 a 9 9 0 0 1 9 -15 a 9 9 0 0 1 16 -4 a 9 9 0 0 1 16 4 a 9 9 0 0 1 9 15 a 9 9 0 0 1 -3 16 Z"
}

table rivals_looks(rival: Rival) -> (Hair, Literal, Literal) {
  :pip  => (:tufts, "#e8b84a", "#ffd5b3")
  :lulu => (:bunches, "#231a1c", "#a5673f")
  :otto => (:bob, "#8a4b22", "#f6c9a0")
  :mina => (:bob, "#1d1720", "#efc08f")
  :theo => (:curls, "#2b1a14", "#8d5532")
  :juno => (:bunches, "#c2491d", "#ffd5b3")
  :zara => (:bun, "#2a1715", "#c68650")
  :kofi => (:curls, "#171114", "#6f4126")
  :ines => (:bunches, "#5c3018", "#e8b284")
}

// People wear caps, and have the looks of their seats.
table persons_looks(seat: Seat) -> (Hair, Literal, Literal) {
  0    => (:short, "#231a1c", "#8d5532")
  1    => (:short, "#5b3620", "#e0a370")
  2    => (:short, "#c2491d", "#ffd5b3")
  else => (:short, "#2a1715", "#c68650")
}

type Stance = ready | watching | cheering

table arms(stance: Stance) -> Str {
  :ready    => "M -36 84 Q -50 40 -17 8 M 36 84 Q 50 40 17 8"
  :watching => "M -36 84 Q -58 104 -56 140 M 36 84 Q 58 104 56 140"
  :cheering => "M -36 84 Q -62 60 -60 18 M 36 84 Q 62 60 60 18"
}

// A person lifts their ball only when it's their turn.
fn stance_of(game: Game, seat: Seat) -> Stance {
  if game.turn() == seat or game.time_to_roll(seat) is not none { return :ready }
  has_scored = lately_landed(game, 900).any(ball => ball.seat == seat and ball.ending() is not none)
  if has_scored { :cheering } else { :watching }
}

pub view Kids(game: Game) {
  if game.lineup.has_friends() and game.turn() is some(seat) {
    <circle class="spotlight seat-{seat}" transform={moved_to(starting_spot(seat))} cy="62" r="80"/>
  }
  for seat in 0..seat_count {
    stance = stance_of(game, seat)
    if stance == :ready {
      <PosedBall seat={seat} pose={Pose { ground: starting_spot(seat), radius: radius_when_held }}/>
    }
    <g class="kid seat-{seat}" transform={moved_to(starting_spot(seat))}>
      <Kid seat={seat} child={game.child(seat)} score={game.score(seat)} stance={stance}/>
    </g>
  }
}

view Kid(seat: Seat, child: Child, score: Int, stance: Stance) {
  (hair, hair_color, skin) = if child is :rival(rival) {
    rivals_looks(rival)
  } else {
    persons_looks(seat)
  }

  <g class="body {stance.name}">
    <path class="arms" stroke={skin} d={arms(stance)}/>
    <path class="shirt" d="M -46 160 V 94 Q -46 70 -20 68 H 20 Q 46 70 46 94 V 160 Z"/>
    <g transform="translate(0 46)">
      <path fill={skin} d="M -9 12 h 18 v 11 q -9 6 -18 0 Z"/>
      <ellipse fill={skin} cy="4" rx="28" ry="7"/>
      <circle fill={hair_color} cy="-3" r="23"/>
      <path fill={hair_color} d={hair.path}/>
      if child is :person(_, _) {
        <path class="cap" d="M -24 0 a 24 27 0 0 1 48 0 h -16 a 8 8 0 0 0 -16 0 Z"/>
      }
    </g>
    <Name name={child.name()}/>
    <text class="score" y="129">"{score}"</text>
  </g>
}

// A name that's too wide for a shirt goes on a banner, and is squeezed if it's too wide for that.
const shirt_room = 84
const banner_room = 136

view Name(name: Text) {
  live width = min(banner_room, unicode.graphemes(name).list().sum(letter => widest(letter)))

  // Only a plain letter's width is known well enough to be left to the font.
  live is_fitted = @width == banner_room or name.char_count() != name.size

  if @width > shirt_room {
    <rect class="banner" x={-@width / 2 - 5} y="77" width={@width + 10} height="27" rx="6"/>
  }
  <text
    class="name"
    y="97"
    textLength={if @is_fitted { @width } else { none }}
    lengthAdjust="spacingAndGlyphs"
  >
    {name}
  </text>
}

// How wide a character is in a broad font. An SVG can't ask how wide its text will be.
fn widest(letter: Str) -> Int {
  match unicode.nfd(letter)[0] {
    ' ' | 'I' | 'i' | 'j' | 'l' | '.' | ',' | '\'' => 8
    'm' | 'w' => 20
    'a'..='z' | '0'..='9' => 14
    'M' | 'W' | '%' | '@' => 21
    0xE0..=0xFF => 21  // This is the first byte of an emoji, or of a script such as Chinese.
    else => 17
  }
}
