// The lemmas behind the claims in results.stet.
part of results

proof fn counts_in_zone(decoys: [Decoy], zone_id: Text, answer: Answer?) {
  spec in_zone = decoys.filter(decoy => decoy.placement.zone_id == zone_id)
  claim answers_of(in_zone).count(((_, said)) => said == answer)
    == said_in(answers_of(decoys), zone_id, answer)
}
