// The islands that anchorages are listed under, from north to south.

pub table Island    | label: Str {
  st_vincent        | "St Vincent"
  bequia            | "Bequia"
  mustique          | "Mustique"
  canouan           | "Canouan"
  mayreau           | "Mayreau"
  tobago_cays       | "Tobago Cays"
  union             | "Union Island"
  palm              | "Palm Island"
  petit_st_vincent  | "Petit St Vincent"
  petite_martinique | "Petite Martinique"
  carriacou         | "Carriacou"
  elsewhere         | "Other islands"
}
