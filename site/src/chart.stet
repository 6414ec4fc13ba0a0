// A sketch of the Grenadines, on which each island is a button.
import ../../share/islands { Island }

const width = 330
const height = 490

// `counts` has the number of open questions on each island, in the order of `Island.all`.
// Pressing the chosen island again clears it.
pub view Chart(counts: [Int], chosen: Island?, on.choose: Island?) {
  <div class="chart" role="group" aria-label="Open questions by island">
    <Sketch chosen={chosen}/>
    for island in Island.all {
      (x, y, side) = label_at(island)
      count = counts.get(Int(island)) else 0
      <button
        class="plain label"
        class.west={side is :west}
        style.left="{F64(x * 100) / F64(width)}%"
        style.top="{F64(y * 100) / F64(height)}%"
        aria-pressed={island == chosen}
        on.click={on.choose(if island == chosen { none } else { island })}
      >
        {island.label}
        if count > 0 { <b>"{count}"</b> }
      </button>
    }
  </div>
}

pub view Sketch(chosen: Island? = none) {
  <svg viewBox="0 0 {width} {height}" aria-hidden="true">
    <path class="grid" d="M0 118H330M0 273H330M0 428H330M79 0V490M230 0V490"/>
    for island in Island.all { <path class="shallows" d={coast(island)}/> }
    for island in Island.all {
      <path class="land" class.chosen={island == chosen} d={coast(island)}/>
    }
    <g class="rose" transform="translate(44 66)">
      <circle r="19"/>
      <path d="M0-27 5-5 27 0 5 5 0 27-5 5-27 0-5-5Z"/>
      <text y="-32">"N"</text>
    </g>
  </svg>
}

// Which side of its point a label is on.
type Side = west | east

table label_at(island: Island) -> (Int, Int, Side) {
  :st_vincent        => (222, 25, :west)
  :bequia            => (212, 105, :west)
  :mustique          => (254, 194, :west)
  :canouan           => (201, 290, :east)
  :mayreau           => (136, 332, :west)
  :tobago_cays       => (177, 342, :east)
  :union             => (99, 364, :west)
  :palm              => (150, 371, :east)
  :petit_st_vincent  => (160, 398, :east)
  :petite_martinique => (160, 425, :east)
  :carriacou         => (130, 458, :east)
  :elsewhere         => (203, 242, :west)
}

table coast(island: Island) -> Literal {
  :st_vincent        => "M212 -19 221 6 233 19 243 22 243 31 257 37 266 42 278 35 291 25 297 6 305 -19Z"
  :bequia            => "M257 86 260 99 252 107 250 118 246 127 237 124 227 128 210 125 227 120 237 116 238 110 225 108 233 100 245 92Z"
  :mustique          => "M267 182 277 183 279 193 272 200 266 209 260 205 267 193 264 188Z"
  :canouan           => "M184 278 195 282 193 294 189 305 178 308 166 303 181 301 184 294 177 289Z"
  :mayreau           => "M145 333 149 341 147 349 140 348 140 340Z"
  :tobago_cays       => "M163 340 165 341 164 343 161 342ZM162 347 164 347 163 349 160 348ZM169 343 170 344 170 346 168 345ZM170 353 172 353 171 354 169 354Z"
  :union             => "M116 356 124 361 133 364 128 371 117 371 112 376 101 370 110 366 109 360 104 358Z"
  :palm              => "M141 373 144 375 142 377 139 375Z"
  :petit_st_vincent  => "M151 401 154 402 151 404 147 403Z"
  :petite_martinique => "M148 412 154 415 150 422 143 418Z"
  :carriacou         => "M115 409 122 422 125 437 122 451 108 458 97 464 80 464 88 456 79 448 92 444 104 437 107 425Z"
  :elsewhere         => "M230 140 237 143 232 148 222 145ZM292 145 294 149 293 156 290 152ZM302 139 305 140 303 143 300 141ZM254 235 256 236 254 239 252 237ZM212 245 213 246 212 249 210 247Z"
}
