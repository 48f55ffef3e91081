import ../rules/plumbing { comfortable }

// A tub gives a clue while the water's off, and says how it feels once it's on.
pub table Mood | cry: Str | clue: Str   | feeling: Str {
  shivering    | "Brr!"   | "under 40°" | "too cold"
  scalded      | "Ow!"    | "over 40°"  | "too hot"
  singing      | "Ahh!"   | "at 40°"    | "just right"
}

pub fn mood_at(temperature: Int) -> Mood {
  if temperature < comfortable { :shivering } else { :scalded }
}

pub fn mood_with_mixer(temperature: Int, set_for: Int) -> Mood {
  if temperature == set_for { return :singing }
  if temperature < set_for { :shivering } else { :scalded }
}

table Guest | skin: Literal | color: Literal {
  capped    | "#f3c9a5"     | "#f2c230"
  bearded   | "#a86b45"     | "#ece8e1"
  curly     | "#8a5636"     | "#2e2222"
  toweled   | "#dca878"     | "#3fa796"
  tufted    | "#f7d6bd"     | "#d2622a"
}

// One shower, drawn downward from the middle of the junction that runs it. The seed picks the
// guest, and keeps neighbors from moving in time with each other.
pub view Bather(seed: Int, mood: Mood, is_running: Bool) {
  live guest = Guest.all[seed % Guest.all.size]

  <g class={mood.name} style.--stagger={seed % 5}>
    <path class="chrome" d="M-4 0V42Q-17 44 -19 55H19Q17 44 4 42V0z"/>
    if is_running {
      <path
        class="spray"
        d="M-16 57L-42 147M-10 59L-29 147M-4 57L-12 147M4 60L12 147M10 57L29 147M16 59L42 147"
      />
      <path class="mixer hot" d="M0 39a7 7 0 0 0 0 14z"/>
      <path class="mixer cold" d="M0 39a7 7 0 0 1 0 14z"/>
    }
    <g class="person">
      <g class="skin" fill={@guest.skin}><Figure mood={mood}/></g>
      <g class="flush"><Figure mood={mood}/></g>
      <g class="hair" fill={@guest.color}><Hair guest={@guest}/></g>
      <Face mood={mood}/>
    </g>
    <Weather mood={mood}/>
    <text class="cry" x="39" y="76" transform="rotate(10 39 76)">{mood.cry}</text>
    <Tub caption={if is_running { mood.feeling } else { mood.clue }}/>
  </g>
}

view Figure(mood: Mood) {
  if mood != :shivering {
    <path d="M-18 146Q-40 138 -43 112a6 6 0 1 1 10 -2Q-30 128 -14 133z"/>
    <path d="M18 146Q40 138 43 112a6 6 0 1 0 -10 -2Q30 128 14 133z"/>
  }
  <path d="M-25 152Q-26 126 0 125Q26 126 25 152z"/>
  if mood == :shivering {
    <path d="M-25 143L12 130a5 5 0 1 1 4 9L-21 153z"/>
    <path d="M25 143L-12 130a5 5 0 1 0 -4 9L21 153z"/>
  }
  <circle cx="-21" cy="108" r="4.5"/>
  <circle cx="21" cy="108" r="4.5"/>
  <circle cy="106" r="21.5"/>
}

view Hair(guest: Guest) {
  match guest {
    :capped => <path d="M-24 97C-32 68 32 68 24 97q-4 4 -8 -1q-4 4 -8 -1q-4 4 -8 0q-4 4 -8 0q-4 5 -8 1q-4 5 -8 1z"/>
    :bearded => <path d="M-21 107Q-22 134 0 138Q22 134 21 107Q15 114 8 111Q0 107 -8 111Q-15 114 -21 107z"/>
    :curly => <path d="M-20 102a9 9 0 0 1 -3 -15a10 10 0 0 1 14 -9a11 11 0 0 1 18 0a10 10 0 0 1 14 9a9 9 0 0 1 -3 15Q16 90 0 91Q-16 90 -20 102z"/>
    :toweled => <path d="M-22 101Q-28 72 -2 66Q14 62 12 73Q27 82 22 101Q12 92 0 90Q-12 92 -22 101zM0 90Q3 79 12 73"/>
    :tufted => <path d="M-21 101L-24 85L-15 87L-13 75L-5 82L2 71L7 82L17 77L16 87L24 87L21 101Q14 90 0 93Q-14 90 -21 101z"/>
  }
}

view Face(mood: Mood) {
  <g class="face">
    match mood {
      :shivering => {
        <circle class="white" cx="-8" cy="104" r="4.5"/>
        <circle class="white" cx="8" cy="104" r="4.5"/>
        <path d="M-8 103v1.5M8 103v1.5"/>
        <path class="white" d="M-9 113h18v8h-18zM-9 117h18M-3 113v8M3 113v8"/>
      }
      :scalded => {
        <path d="M-13 100l8 4l-8 3M13 100l-8 4l8 3"/>
        <ellipse class="mouth" cy="117" rx="5" ry="6"/>
      }
      :singing => {
        <path d="M-13 105q4 -6 9 0M13 105q-4 -6 -9 0"/>
        <path class="mouth" d="M-8 113h16a8 9 0 0 1 -16 0z"/>
      }
    }
  </g>
}

view Weather(mood: Mood) {
  match mood {
    :shivering => <path
      class="icicles"
      d="M-17 56l3 13l4 -13l3 7l3 -7l4 10l3 -10l3 6l3 -6l4 15l4 -15z"
    />
    :scalded => <path class="steam" d="M-42 92q-6 -7 0 -14t0 -14M-31 84q-6 -7 0 -14t0 -14"/>
    :singing => <g class="bubbles">
      <circle cx="-44" cy="88" r="6"/>
      <circle cx="-35" cy="70" r="4"/>
      <circle cx="50" cy="95" r="3.5"/>
    </g>
  }
}

view Tub(caption: Str) {
  <path class="feet" d="M-33 178l-6 11h9l7 -9M33 178l6 11h-9l-7 -9"/>
  <path
    class="foam"
    d="M-48 150a8 8 0 0 1 11 -9a7 7 0 0 1 12 4a6 6 0 0 1 9 5zM48 150a7 7 0 0 0 -10 -7a8 8 0 0 0 -15 7z"
  />
  <path class="enamel" d="M-50 152Q-49 182 -26 182H26Q49 182 50 152z"/>
  <rect class="enamel" x="-54" y="147" width="108" height="8" rx="4"/>
  <text class="caption" y="173">{caption}</text>
}
