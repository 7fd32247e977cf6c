// The creatures' portraits. Each takes its color from a `creature-…` class in style.css.
import ../../share/creatures { Creature }

pub view Portrait(creature: Creature) {
  <svg class="portrait creature-{creature.name}" viewBox="0 0 64 64" aria-hidden="true">
    match creature {
      :jellyfish => <Jellyfish/>
      :anglerfish => <Anglerfish/>
      :crab => <Crab/>
      :octopus => <Octopus/>
      :eel => <Eel/>
      :squid => <Squid/>
      :starfish => <Starfish/>
      :snail => <Snail/>
    }
  </svg>
}

view Eye(x: Int, y: Int) {
  <circle class="dark-part" cx={x} cy={y} r="2.8"/>
  <circle class="light-part" cx={x + 1} cy={y - 1} r="1"/>
}

view Face(x: Int, y: Int) {
  <Eye x={x - 6} y={y}/>
  <Eye x={x + 6} y={y}/>
  <path class="detail" d="M{x - 2} {y + 4}q2 2 4 0"/>
}

view Jellyfish() {
  <path
    class="limb"
    d="M19 36q-5 6 0 11t-2 10M28 36q4 6 0 12t1 12M36 36q-4 6 0 12t-1 12M45 36q5 6 0 11t2 10"
  />
  <path d="M10 31C10 15 20 6 32 6s22 9 22 25q0 6-6 6H16q-6 0-6-6z"/>
  <Face x={32} y={24}/>
}

view Anglerfish() {
  <path class="limb" d="M35 20C35 6 50 3 54 12"/>
  <circle class="light-part" cx="55" cy="15" r="4.5"/>
  <path d="M15 34 3 25q3 13 0 26l12-9c3 10 12 15 22 15 12 0 20-8 20-19S49 19 37 19c-10 0-19 5-22 15z"/>
  <path class="dark-part" d="M34 40l23-3q0 6-2 10-14 4-21-7z"/>
  <path class="light-part" d="M39 39l3 5 2-5 4 4 1-5 4 4 2-5z"/>
  <Eye x={41} y={30}/>
}

view Crab() {
  <path
    class="limb"
    d="M16 40 5 42M17 45 7 51M22 49l-6 8M48 40l11 2M47 45l10 6M42 49l6 8M19 34l-7-10M45 34l7-10"
  />
  <path d="M9 8a9 9 0 1 0 9 3l-6 7zM55 8a9 9 0 1 1-9 3l6 7z"/>
  <ellipse cx="32" cy="40" rx="19" ry="13"/>
  <Face x={32} y={38}/>
}

view Octopus() {
  <path
    class="limb thick"
    d="M21 37c-2 9-10 12-15 5M27 39c0 12-5 18-12 16M37 39c0 12 5 18 12 16M43 37c2 9 10 12 15 5"
  />
  <path d="M14 25C14 13 22 5 32 5s18 8 18 20q0 9-5 17H19q-5-8-5-17z"/>
  <Face x={32} y={28}/>
}

view Eel() {
  <path class="limb body" d="M42 16C14 12 12 30 31 34s16 20-7 19"/>
  <path d="M25 48C16 48 10 46 4 41c2 11 10 17 21 17z"/>
  <ellipse cx="46" cy="17" rx="14" ry="10"/>
  <Eye x={48} y={14}/>
  <path class="detail" d="M50 21q4 2 8-1"/>
}

view Squid() {
  <path
    class="limb"
    d="M24 42c0 8-6 12-13 11M29 42q1 10-4 18M35 42q-1 10 4 18M40 42c0 8 6 12 13 11"
  />
  <path d="M32 2l19 18-8 2 1 18q0 5-5 5H25q-5 0-5-5l1-18-8-2z"/>
  <Face x={32} y={34}/>
}

view Starfish() {
  <path class="rounded" d="M32 7l8 17 18 2-13 13 3 18-16-9-16 9 3-18L6 26l18-2z"/>
  <Face x={32} y={33}/>
}

view Snail() {
  <path class="limb" d="M49 30l-3-11M56 30l3-11"/>
  <path d="M3 56q5-9 16-9h25V35a8 8 0 0 1 17 0v9q0 12-13 12z"/>
  <circle cx="24" cy="30" r="18"/>
  <path class="detail" d="M24 30a3 3 0 0 1 6 0 7 7 0 0 1-14 0 10 10 0 0 1 22 0q0 15-16 17"/>
  <Eye x={54} y={36}/>
}
