// What the snake may be doing, and how deeply that presses its body into the sand.
import ./mark { Radius, Texture }

pub table Act | radius: Radius | depth: Int | texture: Texture {
  creep       | 7              | 260        | :smooth
  glide       | 8              | 240        | :smooth
  dash        | 7              | 220        | :smooth
  shift       | 6              | 70         | :smooth
  bask        | 12             | 400        | :smooth
  lounge      | 12             | 380        | :smooth
  drink       | 11             | 360        | :smooth
  feed        | 14             | 380        | :churned
  huddle      | 9              | 420        | :smooth
  trench      | 24             | 1000       | :churned
  search      | 10             | 440        | :smooth
  ambush      | 13             | 640        | :smooth
  burrow      | 30             | 1100       | :churned
  sleep       | 8              | 200        | :smooth
  halt        | 8              | 460        | :pitted
  scrape      | 21             | 230        | :combed
  soak        | 7              | 620        | :smooth
  slough      | 7              | 110        | :smooth
}

pub fn Act.is_travel(self) -> Bool { self is :creep | :glide | :dash | :halt }

// A shift is the curling or uncurling on either side of a pause.
pub fn Act.is_pause(self) -> Bool { not @is_travel() and self is not :shift | :sleep }
