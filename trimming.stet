// Frees the room that's left in the batches' maps as entries are removed.

part of batches

// A Map keeps the room of what's removed from it, so this frees that when it may be more than half.
fn Batches.note_removal(edit self) {
  claim has_same_costs(old self, self)
    and every name: Text { @settings_of(name) == (old self).settings_of(name) }
  claim leaves_savings_alone(old self, self) and has_same_turn(old self, self)

  if @removals < @waiting.size + @settings.size + @aside.size + @prepaid.size {
    @removals += 1
  } else {
    @waiting.shrink_to_fit()
    @settings.shrink_to_fit()
    @aside.shrink_to_fit()
    @prepaid.shrink_to_fit()
    @removals = 0
  }
}
