// Lamps whose best mix is hard to find. Each one's test in settle.tests says why.
import ./color { Light }
import ./lamp { Channel, Lamp, Output, channel_count, per_channel }
import ./samples { example_lamp }

fn output(figures: [F64]) -> Output {
  [x, y, z, watts, heat] = figures else panic("an output has five figures")
  Output { light: Light { x, y, z }, watts, heat }
}

// The example with other channels. Each row has X, Y, Z, watts and heat when cool, and then when
// hot.
fn lamp_of(rows: [[F64; 10]; channel_count]) -> Lamp {
  channels =
    per_channel(i => Channel { name: "{i}", cool: output(rows[i][..5]), hot: output(rows[i][5..]) })
  Lamp { ..example_lamp(), channels }
}

pub fn two_ways_to_settle() -> Lamp {
  lamp = lamp_of([
    [499.6, 135.6, 2781.3, 5.93, 2.91, 449.5, 124.0, 2506.1, 5.72, 3.00],  // blue
    [14.6, 100.4, 83.1, 3.14, 2.79, 14.6, 105.0, 59.5, 2.98, 2.67],        // cyan
    [329.2, 454.2, 14.5, 4.89, 4.09, 275.1, 328.5, 6.6, 4.83, 4.24],       // green
    [681.9, 637.4, 11.9, 4.44, 3.03, 385.9, 342.2, 5.2, 4.16, 3.37],       // amber
    [127.8, 74.3, 0.2, 1.67, 1.33, 79.7, 43.3, 0.1, 1.66, 1.41],           // red
  ])
  Lamp { ..lamp, kelvins_per_watt: 20.0, ambient_celsius: 1.6, max_celsius: 95.7 }
}

pub fn with_gap_when_cool() -> Lamp {
  lamp = lamp_of([
    [601.21, 276.67, 3780.99, 7.92, 3.64, 187.36, 155.25, 1302.63, 7.40, 5.59],  // blue
    [96.70, 187.87, 117.98, 1.28, 0.79, 82.64, 153.46, 74.01, 1.22, 0.85],       // cyan
    [224.23, 509.15, 45.53, 2.25, 1.34, 217.62, 442.24, 28.92, 2.17, 1.40],      // green
    [887.70, 577.72, 1.07, 7.35, 5.75, 653.61, 396.34, 0.59, 7.23, 6.00],        // amber
    [967.96, 523.80, 0.50, 3.56, 1.72, 877.74, 465.87, 0.42, 3.28, 1.57],        // red
  ])
  Lamp { ..lamp, kelvins_per_watt: 20.0, ambient_celsius: 6.9, max_celsius: 88.7 }
}

pub fn slow_to_settle() -> Lamp {
  lamp = lamp_of([
    [188.07, 142.73, 1045.22, 6.470, 4.977, 168.70, 160.41, 931.20, 6.021, 4.657],  // blue
    [36.05, 283.54, 204.15, 2.025, 1.071, 32.55, 252.77, 117.77, 1.961, 1.238],     // cyan
    [136.47, 290.84, 15.52, 4.333, 3.836, 67.84, 134.12, 5.87, 4.058, 3.832],       // green
    [936.63, 666.51, 1.38, 4.372, 2.810, 443.14, 307.87, 0.60, 4.244, 3.502],       // amber
    [751.74, 363.82, 0.23, 5.135, 3.433, 594.42, 280.35, 0.16, 4.803, 3.361],       // red
  ])
  Lamp { ..lamp, kelvins_per_watt: 20.0, ambient_celsius: 7.71, max_celsius: 87.43 }
}

pub fn brightest_at_57() -> Lamp {
  lamp = lamp_of([
    [174.93, 32.18, 955.35, 2.096, 1.172, 130.60, 27.31, 721.89, 1.996, 1.289],  // blue
    [24.98, 79.71, 87.78, 2.544, 2.276, 22.00, 71.65, 67.00, 2.534, 2.309],      // cyan
    [413.03, 842.88, 49.53, 2.863, 1.407, 337.96, 604.60, 25.95, 2.739, 1.711],  // green
    [733.47, 475.33, 0.66, 6.527, 5.373, 647.48, 409.11, 0.54, 6.157, 5.126],    // amber
    [629.09, 259.59, 0.04, 5.358, 3.206, 419.27, 172.70, 0.03, 5.347, 3.867],    // red
  ])
  Lamp { ..lamp, kelvins_per_watt: 8.0, ambient_celsius: 21.41, max_celsius: 67.67 }
}

pub fn bright_on_hot_amber() -> Lamp {
  lamp = lamp_of([
    [141.26, 46.57, 810.94, 5.400, 4.529, 103.91, 39.56, 605.62, 5.184, 4.517],    // blue
    [76.82, 420.24, 272.13, 6.462, 5.194, 71.75, 391.87, 229.01, 6.255, 5.116],    // cyan
    [399.61, 565.38, 17.04, 2.438, 1.453, 378.08, 481.80, 10.73, 2.305, 1.453],    // green
    [2211.14, 1991.52, 6.25, 7.057, 3.319, 2191.77, 1798.99, 4.56, 6.898, 3.304],  // amber
    [47.72, 23.84, 0.02, 1.180, 1.044, 29.44, 14.50, 0.01, 1.158, 1.071],          // red
  ])
  Lamp { ..lamp, kelvins_per_watt: 8.0, ambient_celsius: 16.73, max_celsius: 74.12 }
}

pub fn with_gap_when_warm() -> Lamp {
  lamp = lamp_of([
    [50.39, 53.67, 248.08, 2.22, 1.84, 30.39, 39.38, 139.47, 2.07, 1.82],    // blue
    [38.88, 93.84, 89.85, 1.44, 1.15, 27.64, 66.99, 58.12, 1.39, 1.20],      // cyan
    [272.78, 384.07, 62.02, 2.80, 2.00, 117.68, 165.13, 26.28, 2.74, 2.40],  // green
    [862.38, 481.05, 0.56, 7.54, 5.72, 584.79, 324.92, 0.37, 7.46, 6.22],    // amber
    [268.23, 156.28, 0.17, 2.17, 1.76, 118.72, 62.74, 0.05, 2.05, 1.86],     // red
  ])
  Lamp {
    ..lamp,
    kelvins_per_watt: 8.0,
    ambient_celsius: 37.33,
    max_celsius: 89.64,
    cool_celsius: 20.58,
    hot_celsius: 102.24,
  }
}

pub fn wasteful_at_its_limit() -> Lamp {
  lamp = lamp_of([
    [1317.98, 164.08, 6987.27, 11.98, 5.86, 1219.88, 167.82, 6537.24, 11.38, 5.65],  // blue
    [99.15, 465.33, 52.11, 3.40, 2.50, 105.06, 434.32, 37.58, 3.15, 2.35],           // green
    [2414.74, 1072.48, 0.40, 8.90, 4.14, 1347.69, 572.34, 0.13, 8.72, 5.62],         // red
    [2372.91, 1851.39, 3.01, 10.20, 6.68, 1324.26, 923.00, 1.33, 9.69, 7.78],        // amber
    [170.51, 162.59, 266.23, 1.22, 0.64, 152.40, 145.50, 238.24, 1.15, 0.64],        // white
  ])
  Lamp {
    ..lamp,
    kelvins_per_watt: 30.0,
    ambient_celsius: -4.61,
    max_celsius: 114.17,
    cool_celsius: 25.17,
    hot_celsius: 96.15,
  }
}

pub fn brightest_at_67() -> Lamp {
  lamp = lamp_of([
    [283.422, 124.690, 1627.490, 5.438, 3.502, 165.544, 80.627, 959.169, 5.303, 4.146],  // blue
    [114.989, 385.148, 553.174, 5.792, 4.291, 46.444, 176.549, 184.792, 5.619, 5.017],   // cyan
    [65.274, 146.843, 5.431, 1.121, 0.880, 43.363, 82.319, 1.929, 1.086, 0.954],         // green
    [739.742, 672.090, 5.053, 5.166, 3.790, 564.275, 482.541, 2.912, 4.900, 3.867],      // amber
    [257.795, 134.318, 0.145, 1.572, 0.797, 171.325, 87.118, 0.084, 1.572, 1.018],       // red
  ])
  Lamp {
    ..lamp,
    kelvins_per_watt: 29.76,
    ambient_celsius: 7.06,
    max_celsius: 89.03,
    cool_celsius: 27.78,
    hot_celsius: 89.97,
  }
}
