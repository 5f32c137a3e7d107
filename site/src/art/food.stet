// Drawings of food. Each is centered on the origin, and about 60 units across.
import ../rules/menu { Prep }
import ../rules/things { Ingredient }

table flesh(ingredient: Ingredient) -> Literal {
  :bread   => "#fbe9c0"
  :tomato  => "#e8543f"
  :avocado => "#b5d168"
  :potato  => "#fbe7a1"
  :nuts    => "#c4854a"
  :fish    => "#fb9470"
  :egg     => "#ffd449"
}

pub view FoodArt(ingredient: Ingredient, prep: Prep = :whole) {
  match prep {
    :whole => <Whole ingredient={ingredient}/>
    :chopped => {
      <g transform="translate(-14 -6) rotate(-18)"><Slice ingredient={ingredient}/></g>
      <g transform="translate(14 -7) rotate(20)"><Slice ingredient={ingredient}/></g>
      <g transform="translate(0 10)"><Slice ingredient={ingredient}/></g>
    }
    :mashed | :stirred => {
      <path
        fill={flesh(ingredient)}
        d="M-24 8c-8-8-2-19 6-19 0-11 14-14 20-8 8-6 20 0 18 9 10 4 9 18 0 21-1 10-14 12-20 8-9 6-24 1-24-11z"
      />
      <path opacity=".45" d="M-14 3c0-14 25-15 26-2 1 11-16 13-16 3 0-4 6-5 7-2"/>
    }
    :fried => <Fried ingredient={ingredient}/>
  }
}

view Whole(ingredient: Ingredient) {
  match ingredient {
    :bread => {
      <path fill="#dfa257" d="M-30 8c0-32 60-32 60 0 0 9-5 11-12 11h-36c-7 0-12-2-12-11z"/>
      <path stroke="#fbe9c0" stroke-width="4" d="M-12-8l-5 11M3-10l-5 13M17-6l-4 10"/>
    }
    :tomato => {
      <ellipse fill="#e8543f" cy="2" rx="25" ry="22"/>
      <path fill="#5c9e4b" d="M0-25l4 7 11-1-7 7 3 8-11-5-11 5 3-8-7-7 11 1z"/>
      <path stroke="#ffb3a1" stroke-width="3" d="M-18 2q0 8 6 13"/>
    }
    :avocado => <g transform="rotate(20)">
      <path
        fill="#45732f"
        d="M0-28c12 0 11 14 17 23 12 19-2 33-17 33s-29-14-17-33c6-9 5-23 17-23z"
      />
      <path
        fill="#d3e58c"
        stroke="none"
        d="M0-23c8 0 7 12 13 21 9 14-2 25-13 25s-22-11-13-25c6-9 5-21 13-21z"
      />
      <circle fill="#96592f" cy="8" r="9"/>
    </g>
    :potato => {
      <path
        fill="#cfa572"
        d="M-28 6c-2-15 12-19 24-21 14-8 32-3 32 11 0 16-16 20-28 23-14 3-26-2-28-13z"
      />
      <path opacity=".6" d="M-15 2l3-1M4-7l3 1M10 7l3-2M-4 11h1"/>
    }
    :nuts => <Nuts color="#d49a5b"/>
    :fish => <Fish color="#86b9d6"/>
    :egg => {
      <path fill="#fff6e6" d="M0-26c12 0 20 19 20 31 0 13-9 21-20 21s-20-8-20-21c0-12 8-31 20-31z"/>
      <path stroke="#e8cfa8" stroke-width="4" d="M13 4q0 12-10 15"/>
    }
  }
}

view Slice(ingredient: Ingredient) {
  color = flesh(ingredient)

  match ingredient {
    :bread => <path fill={color} d="M-11 14v-16c-7-15 29-15 22 0v16z"/>
    :tomato => {
      <circle fill={color} r="14"/>
      <circle stroke="#ffc48a" stroke-width="5" stroke-dasharray="1 7.8" r="7"/>
    }
    :avocado => <path fill={color} d="M4-17c-20 4-20 30 0 34 5-8-4-9-4-17s9-9 4-17z"/>
    :fish => {
      <rect fill={color} x="-9" y="-15" width="18" height="30" rx="5"/>
      <path stroke="#ffe3d1" d="M-6-5l12-5M-6 3l12-5M-6 11l12-5"/>
    }
    else => <path fill={color} d="M-11-7l8-5 4 8-8 4zM4-3l8 1-1 9-8-3zM-9 5l7-1 2 8-8 1z"/>
  }
}

view Fried(ingredient: Ingredient) {
  match ingredient {
    :egg => {
      <path
        fill="#fffdf6"
        d="M-27 2c-4-16 12-26 24-23 14-8 30 3 28 15 8 16-8 30-21 27-12 7-30-4-31-19z"
      />
      <circle fill="#ffbe2e" cx="1" cy="-1" r="11"/>
    }
    :potato => <g fill="#f7cb55">
      for turn in [-38, 32, -12, 12] {
        <rect x="-4" y="-27" width="9" height="48" rx="2" transform="rotate({turn} 0 14)"/>
      }
    </g>
    :nuts => <Nuts color="#9c5a2c"/>
    :fish => {
      <Fish color="#e5a34c"/>
      <path stroke="#7a4520" d="M-3-7l-3 13M5-7l-3 13"/>
    }
    else => {
      if ingredient == :bread {
        <path fill="#e2a656" d="M-20 23v-28c-13-26 53-26 40 0v28z"/>
      } else {
        <circle fill={flesh(ingredient)} r="23"/>
      }
      <path stroke="#7a4520" stroke-width="3" d="M-13 0l13-12M-12 12l24-22M1 14l12-11"/>
    }
  }
}

view Fish(color: Literal) {
  <path fill={color} d="M-32 0c12-20 36-19 48-4l16-11q-5 15 0 30l-16-11c-12 15-36 16-48-4z"/>
  <path d="M-14-9q5 9 0 18M-22-2h.1"/>
}

view Nuts(color: Literal) {
  for turn in [0, 120, 240] {
    <g transform="rotate({turn}) translate(0 -14) rotate(55)">
      <path fill={color} d="M0-16c14 12 12 29 0 29s-14-17 0-29z"/>
      <path opacity=".4" d="M-3-3v10M3-3v10"/>
    </g>
  }
}
