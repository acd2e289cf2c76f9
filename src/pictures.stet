// The pictures for the charts, so that a child who can't read yet can find their job.

import markup

pub type Picture = hamster | food | water | vegetables | scoop | cage | bath | wheel | health | home

const hamster: Html = embed "pictures/hamster.svg"
const food: Html = embed "pictures/food.svg"
const water: Html = embed "pictures/water.svg"
const vegetables: Html = embed "pictures/vegetables.svg"
const scoop: Html = embed "pictures/scoop.svg"
const cage: Html = embed "pictures/cage.svg"
const bath: Html = embed "pictures/bath.svg"
const wheel: Html = embed "pictures/wheel.svg"
const health: Html = embed "pictures/health.svg"
const home: Html = embed "pictures/home.svg"

pub fn Picture.svg(self) -> Html {
  match self {
    :hamster => hamster
    :food => food
    :water => water
    :vegetables => vegetables
    :scoop => scoop
    :cage => cage
    :bath => bath
    :wheel => wheel
    :health => health
    :home => home
  }
}

test "each picture has a drawing of its own" {
  expect Set.of(Picture.all.map(picture => picture.svg().into_text())).size == Picture.all.size
}
