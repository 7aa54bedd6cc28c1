expect Vitals {}.urge(none) is none
expect Vitals { heat: 2300 }.urge(none) == :warmth
expect Vitals { heat: 3200 }.urge(none) == :coolness
expect Vitals { heat: 2200, thirst: 700, hunger: 650 }.urge(none) == :water
expect Vitals { heat: 2200, thirst: 700, hunger: 650 }.urge(:water) == :food
expect Vitals { heat: 2200, fear: 601 }.urge(none) == :cover
expect Vitals { shed: Shed {} }.urge(none) == :damp
expect Vitals { shed: Shed { is_itchy: false } }.urge(none) is none
expect Vitals { shed: Shed {}, thirst: 499 }.urge(none) == :damp
expect Vitals { shed: Shed {}, thirst: 500 }.urge(none) == :water
expect Vitals { shed: Shed {}, fear: 500 }.urge(none) == :cover
expect Vitals { shed: Shed {}, thirst: 900 }.urge(:water) == :damp

expect Vitals {}.gait() == :glide
expect Vitals { heat: 2000 }.gait() == :creep
expect Vitals { heat: 2000, fear: 300 }.gait() == :dash
expect Vitals { shed: Shed {} }.gait() == :halt
expect Vitals { shed: Shed {}, heat: 2000 }.gait() == :creep
expect Vitals { shed: Shed {}, fear: 300 }.gait() == :dash
expect Vitals { shed: Shed { night: 4, is_skin_on: false } }.gait() == :glide

test "open ground frightens it, and cover calms it" {
  snake = Vitals { heat: 2600, fear: 100 }
  expect snake.after_minute(:glide, 2120, 100, 62) == Vitals { heat: 2580, thirst: 1, fear: 162 }
  expect snake.after_minute(:glide, 3080, 0, 62) == Vitals { heat: 2620, thirst: 1, fear: 75 }
}
