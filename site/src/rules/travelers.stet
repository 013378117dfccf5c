// The people who are on tour.

pub table Traveler | name_in_full: Str     | short: Str | calling: Str {
  odile            | "Madame Odile Varga"  | "Odile"    | "soprano"
  pim              | "Professor Pim Okoro" | "Pim"      | "moth collector"
  bruno            | "Captain Bruno Salt"  | "Bruno"    | "retired, he insists"
  wren             | "Miss Wren Takeda"    | "Wren"     | "balloonist"
  zoltan           | "The Great Zoltan"    | "Zoltan"   | "vanishing act"
  agnes            | "Aunt Agnes Plum"     | "Agnes"    | "judge of jams"
}
