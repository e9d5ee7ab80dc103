// Your colleagues, drawn from the waist up, with the middle of the face at the origin.
import avatar { Avatar }
import ../mail/people { Person }
import ../story/goodwill { Mood }

data Look { skin: Literal, hair: Literal, shirt: Literal }

table look(person: Person) -> Look {
  :odile   => Look { skin: "#b97a56", hair: "#ece9e4", shirt: "#a8324a" }
  :bernard => Look { skin: "#f3c9a5", hair: "#8d8d8d", shirt: "#7b6a4e" }
  :noor    => Look { skin: "#c98f63", hair: "#5b4a9e", shirt: "#34405c" }
  :gus     => Look { skin: "#e8ac86", hair: "#b5562b", shirt: "#3f76b5" }
  :wen     => Look { skin: "#f0cda0", hair: "#1f232b", shirt: "#4b8f6d" }
  :rex     => Look { skin: "#f0b48a", hair: "#eec24d", shirt: "#f08fa0" }
  else     => Look { skin: "#7d4e33", hair: "#241a17", shirt: "#f2a93b" }
}

pub view Figure(person: Person, mood: Mood?, is_asleep: Bool = false) {
  colors = look(person)

  <g stroke="#20303a" stroke-width="1.5" stroke-linejoin="round" stroke-linecap="round">
    <path d="M-21 46V32q0-15 21-15t21 15v14z" fill={colors.shirt}/>
    <g fill={colors.hair}><HairBehind person={person}/></g>
    <circle r="15" fill={colors.skin}/>
    <g fill={colors.hair}><HairInFront person={person}/></g>
    if is_asleep {
      <path d="M-8 1q2.5 2 5 0M3 1q2.5 2 5 0" fill="none"/>
    } else {
      <path d="M-5.5 0v1.5M5.5 0v1.5" stroke-width="2.6"/>
    }
    <g fill="none">
      <Features person={person}/>
      if mood is some(it) { <Expression mood={it}/> } else { <UsualMouth person={person}/> }
    </g>
  </g>
}

view HairBehind(person: Person) {
  match person {
    :odile => <path d="M-19 13V-2a19 18 0 0 1 38 0v15z"/>
    :noor => <path d="M-19 0a19 20 0 0 1 38 0q0 16-7 24-12 7-24 0-7-8-7-24z"/>
    :bernard => <path d="M-13-9q-9 4-4 14h34q5-10-4-14z"/>
    :kit => <path d="M-15 3a8 8 0 0 1-4-14 9 9 0 0 1 11-10 11 11 0 0 1 16 0 9 9 0 0 1 11 10 8 8 0 0 1-4 14z"/>
    else => {}
  }
}

view HairInFront(person: Person) {
  match person {
    :odile => <path d="M-16-2q1-15 16-15t16 15q-6-3-9-9-9 8-23 9z"/>
    :noor => <path d="M-16-1q1-16 16-16t16 16q-6-8-16-9-10 1-16 9z"/>
    :gus => <g>
      <path d="M-15 2q4 5 15 3 11 2 15-3 0 19-15 19t-15-19z"/>
      <path d="M-15-6q1-13 15-13t15 13h8v2h-38z" fill="#3f76b5"/>
    </g>
    :wen => <path d="M-15 0q-3-18 15-18t15 18l-4-8-5 3-4-4-6 4-6-3z"/>
    :rex => <path d="M-15-2q-4-15 8-17 12-7 25-2-1 5-4 7 2 6 1 12l-4-7q-12 3-22 0z"/>
    else => {}
  }
}

view Features(person: Person) {
  match person {
    :odile => <path d="M-9 22q9 9 18 0"/>
    :bernard => <path d="M-10 1a4.5 4.5 0 1 0 9 0 4.5 4.5 0 1 0-9 0M1 1a4.5 4.5 0 1 0 9 0 4.5 4.5 0 1 0-9 0M0 18l-3 14 3 4 3-4z"/>
    :wen => <path d="M-17 4v-6a17 19 0 0 1 34 0v6M-5 19v9M5 19v9"/>
    :rex => <path d="M-8 18l8 10 8-10" fill="white"/>
    :gus => <path d="M-11 20v26M11 20v26"/>
    else => {}
  }
}

view UsualMouth(person: Person) {
  match person {
    :odile => <path d="M-3 8h6"/>
    :bernard => <path d="M-3 10q3-2 6 0"/>
    :wen => <path d="M-3 8h5"/>
    :rex => <path d="M-7 6h14q-2 6-7 6t-7-6z" fill="white"/>
    :gus => <path d="M-3 10q3 2 6 0"/>
    else => <path d="M-4 7q4 4 8 0"/>
  }
}

// It leaves the eyes alone, so that it shows on someone who's asleep too.
view Expression(mood: Mood) {
  <g data-mood={mood.name}>
    match mood {
      :loyal => <g>
        <path d="M-10 5h.1M10 5h.1" stroke="#f0607a" stroke-width="6" stroke-opacity="0.8"/>
        <path d="M-7 6h14q-1 8-7 8t-7-8z" fill="white"/>
        <path d="M-24-14c-14-9-7-19 0-12 7-7 14 3 0 12z" fill="#e5405e"/>
      </g>
      :fed_up => <g>
        <circle r="14" fill="#e0301e" fill-opacity="0.35" stroke="none"/>
        <path d="M-10-6l8 4M10-6l-8 4M-6 12q6-7 12 0" stroke-width="2.4"/>
        <path d="M-25-23l-4 8h4l-2 8 8-11h-4l2-5z" fill="#ffd23f" stroke-width="1"/>
        <path d="M-33-21a5 5 0 0 1 0-10 8 8 0 0 1 15-2 6 6 0 0 1 2 12z" fill="#55666f"/>
      </g>
    }
  </g>
}

// A colleague's portrait, or an outsider's initials.
pub view Face(person: Person, mood: Mood? = none) {
  if person.is_colleague {
    <svg class="avatar" viewBox="-25 -25 50 50" aria-hidden="true">
      <circle r="26" fill="#f4e7c6"/>
      <Figure person={person} mood={mood}/>
    </svg>
  } else {
    <Avatar name={person.label.cut('(').0} aria-hidden="true"/>
  }
}
