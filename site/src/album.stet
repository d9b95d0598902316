// Keeps the player's finished feathers in the browser, each as the moves that grew it.
import json { Json }
import storage
import ./rules/fan
import ./rules/follicle { Cue }

data Album { feathers: List<List<Cue>> = [] }
Album is Json

live saved = storage.slot("feathers", Album {})

pub live feathers = @saved.value.feathers

pub fn keep(moves: List<Cue>) {
  @saved.change(it => {
    it.feathers.push(moves)
    if it.feathers.size > fan.most_of_each { _ = it.feathers.remove(0) }
  })
}
