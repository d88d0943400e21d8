{
  "sheets": [
    {
      "id": 1,
      "title": "Distortion"
    },
    {
      "id": 2,
      "title": "Power and output"
    }
  ],
  "own_symbols": [],
  "parts": [
    {
      "name": "J1",
      "is_locked": false,
      "symbol": {
        "stock": "jack"
      },
      "value": "In",
      "at": {
        "sheet": 1,
        "x": -20,
        "y": 1
      },
      "orientation": {
        "swaps_axes": false,
        "flips_x": false,
        "flips_y": false
      },
      "unused_pins": []
    },
    {
      "name": "C1",
      "is_locked": false,
      "symbol": {
        "stock": "capacitor"
      },
      "value": "100n",
      "at": {
        "sheet": 1,
        "x": -13,
        "y": 0
      },
      "orientation": {
        "swaps_axes": false,
        "flips_x": false,
        "flips_y": false
      },
      "unused_pins": []
    },
    {
      "name": "Q1",
      "is_locked": false,
      "symbol": {
        "stock": "npn"
      },
      "value": "2N3904",
      "at": {
        "sheet": 1,
        "x": -3,
        "y": 0
      },
      "orientation": {
        "swaps_axes": false,
        "flips_x": false,
        "flips_y": false
      },
      "unused_pins": []
    },
    {
      "name": "R1",
      "is_locked": false,
      "symbol": {
        "stock": "resistor"
      },
      "value": "2M2",
      "at": {
        "sheet": 1,
        "x": -6,
        "y": -5
      },
      "orientation": {
        "swaps_axes": false,
        "flips_x": false,
        "flips_y": false
      },
      "unused_pins": []
    },
    {
      "name": "R2",
      "is_locked": false,
      "symbol": {
        "stock": "resistor"
      },
      "value": "47k",
      "at": {
        "sheet": 1,
        "x": -2,
        "y": -9
      },
      "orientation": {
        "swaps_axes": true,
        "flips_x": true,
        "flips_y": false
      },
      "unused_pins": []
    },
    {
      "name": "R3",
      "is_locked": false,
      "symbol": {
        "stock": "resistor"
      },
      "value": "470",
      "at": {
        "sheet": 1,
        "x": -2,
        "y": 5
      },
      "orientation": {
        "swaps_axes": true,
        "flips_x": true,
        "flips_y": false
      },
      "unused_pins": []
    },
    {
      "name": "C2",
      "is_locked": false,
      "symbol": {
        "stock": "capacitor"
      },
      "value": "100n",
      "at": {
        "sheet": 1,
        "x": 3,
        "y": -5
      },
      "orientation": {
        "swaps_axes": false,
        "flips_x": false,
        "flips_y": false
      },
      "unused_pins": []
    },
    {
      "name": "D1",
      "is_locked": false,
      "symbol": {
        "stock": "diode"
      },
      "value": "1N4148",
      "at": {
        "sheet": 1,
        "x": 7,
        "y": 0
      },
      "orientation": {
        "swaps_axes": true,
        "flips_x": true,
        "flips_y": false
      },
      "unused_pins": []
    },
    {
      "name": "D2",
      "is_locked": false,
      "symbol": {
        "stock": "diode"
      },
      "value": "1N34A",
      "at": {
        "sheet": 1,
        "x": 13,
        "y": 0
      },
      "orientation": {
        "swaps_axes": true,
        "flips_x": false,
        "flips_y": true
      },
      "unused_pins": []
    },
    {
      "name": "RV1",
      "is_locked": true,
      "symbol": {
        "stock": "potentiometer"
      },
      "value": "100kA",
      "at": {
        "sheet": 1,
        "x": 19,
        "y": 0
      },
      "orientation": {
        "swaps_axes": true,
        "flips_x": true,
        "flips_y": false
      },
      "unused_pins": []
    },
    {
      "name": "BT1",
      "is_locked": false,
      "symbol": {
        "stock": "battery"
      },
      "value": "9V",
      "at": {
        "sheet": 2,
        "x": -16,
        "y": 0
      },
      "orientation": {
        "swaps_axes": true,
        "flips_x": true,
        "flips_y": false
      },
      "unused_pins": []
    },
    {
      "name": "D3",
      "is_locked": false,
      "symbol": {
        "stock": "diode"
      },
      "value": "1N5817",
      "at": {
        "sheet": 2,
        "x": -12,
        "y": -4
      },
      "orientation": {
        "swaps_axes": false,
        "flips_x": false,
        "flips_y": false
      },
      "unused_pins": []
    },
    {
      "name": "C3",
      "is_locked": false,
      "symbol": {
        "stock": "electrolytic"
      },
      "value": "47µ",
      "at": {
        "sheet": 2,
        "x": -7,
        "y": 0
      },
      "orientation": {
        "swaps_axes": true,
        "flips_x": true,
        "flips_y": false
      },
      "unused_pins": []
    },
    {
      "name": "R4",
      "is_locked": false,
      "symbol": {
        "stock": "resistor"
      },
      "value": "4k7",
      "at": {
        "sheet": 2,
        "x": 1,
        "y": -4
      },
      "orientation": {
        "swaps_axes": false,
        "flips_x": false,
        "flips_y": false
      },
      "unused_pins": []
    },
    {
      "name": "D4",
      "is_locked": false,
      "symbol": {
        "stock": "led"
      },
      "value": "Red",
      "at": {
        "sheet": 2,
        "x": 5,
        "y": 0
      },
      "orientation": {
        "swaps_axes": true,
        "flips_x": true,
        "flips_y": false
      },
      "unused_pins": []
    },
    {
      "name": "J2",
      "is_locked": false,
      "symbol": {
        "stock": "jack"
      },
      "value": "Out",
      "at": {
        "sheet": 2,
        "x": 18,
        "y": -1
      },
      "orientation": {
        "swaps_axes": false,
        "flips_x": true,
        "flips_y": false
      },
      "unused_pins": []
    }
  ],
  "wires": [
    {
      "from": {
        "sheet": 1,
        "x": -18,
        "y": 2
      },
      "to": {
        "sheet": 1,
        "x": -18,
        "y": 4
      }
    },
    {
      "from": {
        "sheet": 1,
        "x": -9,
        "y": -5
      },
      "to": {
        "sheet": 1,
        "x": -9,
        "y": 0
      }
    },
    {
      "from": {
        "sheet": 1,
        "x": -2,
        "y": -7
      },
      "to": {
        "sheet": 1,
        "x": -2,
        "y": -5
      }
    },
    {
      "from": {
        "sheet": 1,
        "x": -2,
        "y": -5
      },
      "to": {
        "sheet": 1,
        "x": -2,
        "y": -2
      }
    },
    {
      "from": {
        "sheet": 1,
        "x": -2,
        "y": 2
      },
      "to": {
        "sheet": 1,
        "x": -2,
        "y": 3
      }
    },
    {
      "from": {
        "sheet": 1,
        "x": 7,
        "y": -5
      },
      "to": {
        "sheet": 1,
        "x": 7,
        "y": -2
      }
    },
    {
      "from": {
        "sheet": 1,
        "x": 7,
        "y": 2
      },
      "to": {
        "sheet": 1,
        "x": 7,
        "y": 4
      }
    },
    {
      "from": {
        "sheet": 1,
        "x": 13,
        "y": -5
      },
      "to": {
        "sheet": 1,
        "x": 13,
        "y": -2
      }
    },
    {
      "from": {
        "sheet": 1,
        "x": 13,
        "y": 2
      },
      "to": {
        "sheet": 1,
        "x": 13,
        "y": 4
      }
    },
    {
      "from": {
        "sheet": 1,
        "x": 13,
        "y": 4
      },
      "to": {
        "sheet": 1,
        "x": 13,
        "y": 6
      }
    },
    {
      "from": {
        "sheet": 1,
        "x": 19,
        "y": -5
      },
      "to": {
        "sheet": 1,
        "x": 19,
        "y": -2
      }
    },
    {
      "from": {
        "sheet": 1,
        "x": 19,
        "y": 2
      },
      "to": {
        "sheet": 1,
        "x": 19,
        "y": 4
      }
    },
    {
      "from": {
        "sheet": 1,
        "x": 22,
        "y": -3
      },
      "to": {
        "sheet": 1,
        "x": 22,
        "y": 0
      }
    },
    {
      "from": {
        "sheet": 2,
        "x": -16,
        "y": -4
      },
      "to": {
        "sheet": 2,
        "x": -16,
        "y": -2
      }
    },
    {
      "from": {
        "sheet": 2,
        "x": -7,
        "y": -6
      },
      "to": {
        "sheet": 2,
        "x": -7,
        "y": -4
      }
    },
    {
      "from": {
        "sheet": 2,
        "x": -7,
        "y": -4
      },
      "to": {
        "sheet": 2,
        "x": -7,
        "y": -2
      }
    },
    {
      "from": {
        "sheet": 2,
        "x": 5,
        "y": -4
      },
      "to": {
        "sheet": 2,
        "x": 5,
        "y": -2
      }
    },
    {
      "from": {
        "sheet": 2,
        "x": 16,
        "y": 0
      },
      "to": {
        "sheet": 2,
        "x": 16,
        "y": 2
      }
    },
    {
      "from": {
        "sheet": 1,
        "x": -9,
        "y": -5
      },
      "to": {
        "sheet": 1,
        "x": -8,
        "y": -5
      }
    },
    {
      "from": {
        "sheet": 1,
        "x": -4,
        "y": -5
      },
      "to": {
        "sheet": 1,
        "x": -2,
        "y": -5
      }
    },
    {
      "from": {
        "sheet": 1,
        "x": -2,
        "y": -5
      },
      "to": {
        "sheet": 1,
        "x": 1,
        "y": -5
      }
    },
    {
      "from": {
        "sheet": 1,
        "x": 5,
        "y": -5
      },
      "to": {
        "sheet": 1,
        "x": 7,
        "y": -5
      }
    },
    {
      "from": {
        "sheet": 1,
        "x": 7,
        "y": -5
      },
      "to": {
        "sheet": 1,
        "x": 13,
        "y": -5
      }
    },
    {
      "from": {
        "sheet": 1,
        "x": 13,
        "y": -5
      },
      "to": {
        "sheet": 1,
        "x": 19,
        "y": -5
      }
    },
    {
      "from": {
        "sheet": 1,
        "x": 22,
        "y": -3
      },
      "to": {
        "sheet": 1,
        "x": 24,
        "y": -3
      }
    },
    {
      "from": {
        "sheet": 1,
        "x": -18,
        "y": 0
      },
      "to": {
        "sheet": 1,
        "x": -15,
        "y": 0
      }
    },
    {
      "from": {
        "sheet": 1,
        "x": -11,
        "y": 0
      },
      "to": {
        "sheet": 1,
        "x": -9,
        "y": 0
      }
    },
    {
      "from": {
        "sheet": 1,
        "x": -9,
        "y": 0
      },
      "to": {
        "sheet": 1,
        "x": -5,
        "y": 0
      }
    },
    {
      "from": {
        "sheet": 1,
        "x": 20,
        "y": 0
      },
      "to": {
        "sheet": 1,
        "x": 22,
        "y": 0
      }
    },
    {
      "from": {
        "sheet": 1,
        "x": 7,
        "y": 4
      },
      "to": {
        "sheet": 1,
        "x": 13,
        "y": 4
      }
    },
    {
      "from": {
        "sheet": 1,
        "x": 13,
        "y": 4
      },
      "to": {
        "sheet": 1,
        "x": 19,
        "y": 4
      }
    },
    {
      "from": {
        "sheet": 2,
        "x": -16,
        "y": -4
      },
      "to": {
        "sheet": 2,
        "x": -14,
        "y": -4
      }
    },
    {
      "from": {
        "sheet": 2,
        "x": -10,
        "y": -4
      },
      "to": {
        "sheet": 2,
        "x": -7,
        "y": -4
      }
    },
    {
      "from": {
        "sheet": 2,
        "x": -7,
        "y": -4
      },
      "to": {
        "sheet": 2,
        "x": -1,
        "y": -4
      }
    },
    {
      "from": {
        "sheet": 2,
        "x": 3,
        "y": -4
      },
      "to": {
        "sheet": 2,
        "x": 5,
        "y": -4
      }
    },
    {
      "from": {
        "sheet": 2,
        "x": 13,
        "y": -2
      },
      "to": {
        "sheet": 2,
        "x": 16,
        "y": -2
      }
    }
  ],
  "labels": [
    {
      "at": {
        "sheet": 1,
        "x": -18,
        "y": 4
      },
      "name": "GND",
      "is_rail": true
    },
    {
      "at": {
        "sheet": 1,
        "x": -2,
        "y": -11
      },
      "name": "+9V",
      "is_rail": true
    },
    {
      "at": {
        "sheet": 1,
        "x": -2,
        "y": 7
      },
      "name": "GND",
      "is_rail": true
    },
    {
      "at": {
        "sheet": 1,
        "x": 13,
        "y": 6
      },
      "name": "GND",
      "is_rail": true
    },
    {
      "at": {
        "sheet": 1,
        "x": 24,
        "y": -3
      },
      "name": "OUT",
      "is_rail": false
    },
    {
      "at": {
        "sheet": 2,
        "x": -16,
        "y": 2
      },
      "name": "GND",
      "is_rail": true
    },
    {
      "at": {
        "sheet": 2,
        "x": -7,
        "y": 2
      },
      "name": "GND",
      "is_rail": true
    },
    {
      "at": {
        "sheet": 2,
        "x": -7,
        "y": -6
      },
      "name": "+9V",
      "is_rail": true
    },
    {
      "at": {
        "sheet": 2,
        "x": 5,
        "y": 2
      },
      "name": "GND",
      "is_rail": true
    },
    {
      "at": {
        "sheet": 2,
        "x": 13,
        "y": -2
      },
      "name": "OUT",
      "is_rail": false
    },
    {
      "at": {
        "sheet": 2,
        "x": 16,
        "y": 2
      },
      "name": "GND",
      "is_rail": true
    }
  ]
}
