// Returns the narrator who is chosen out of Eva, Per and Åsa.
fn chosen(preferred: Narrators, avoided: Narrators) -> Text? {
  narrators: List<Name> = ["Eva", "Per", "Åsa"]
  recordings = narrators.map(narrator => Recording { id: "r", narrator, bytes: 1, seconds: 1 })
  Preferences { preferred_narrators: preferred, avoided_narrators: avoided }.taste()
    .choose(recordings)?.narrator
}

expect chosen([], []) == "Eva"
expect chosen(["Nils", "Åsa", "Per"], []) == "Åsa"
expect chosen([" åsa "], []) == "Åsa"
expect chosen([], ["EVA"]) == "Per"
expect chosen(["Eva"], ["Eva"]) == "Per"
expect chosen([], ["Eva", "Per", "Åsa"]) is none
