{
  "robot": {
    "limbs": [
      {
        "mount_x": 60,
        "mount_y": 35,
        "direction": 60,
        "hip_length": 28,
        "thigh_length": 55,
        "shin_length": 82,
        "grams": 40,
        "motors": [
          {
            "low": -45,
            "high": 45,
            "top_speed": 300,
            "zero": 1500,
            "quarter_turn": 1000
          },
          {
            "low": -60,
            "high": 75,
            "top_speed": 300,
            "zero": 1450,
            "quarter_turn": 1000
          },
          {
            "low": -60,
            "high": 60,
            "top_speed": 300,
            "zero": 1500,
            "quarter_turn": 1000
          }
        ]
      },
      {
        "mount_x": 0,
        "mount_y": 45,
        "direction": 90,
        "hip_length": 28,
        "thigh_length": 55,
        "shin_length": 80,
        "grams": 40,
        "motors": [
          {
            "low": -45,
            "high": 45,
            "top_speed": 300,
            "zero": 1500,
            "quarter_turn": 1000
          },
          {
            "low": -60,
            "high": 75,
            "top_speed": 300,
            "zero": 1500,
            "quarter_turn": 1000
          },
          {
            "low": -60,
            "high": 60,
            "top_speed": 300,
            "zero": 1500,
            "quarter_turn": 1000
          }
        ]
      },
      {
        "mount_x": -60,
        "mount_y": 35,
        "direction": 120,
        "hip_length": 28,
        "thigh_length": 55,
        "shin_length": 80,
        "grams": 40,
        "motors": [
          {
            "low": -45,
            "high": 45,
            "top_speed": 300,
            "zero": 1500,
            "quarter_turn": 1000
          },
          {
            "low": -60,
            "high": 75,
            "top_speed": 300,
            "zero": 1500,
            "quarter_turn": 1000
          },
          {
            "low": -60,
            "high": 60,
            "top_speed": 300,
            "zero": 1500,
            "quarter_turn": 1000
          }
        ]
      },
      {
        "mount_x": 60,
        "mount_y": -35,
        "direction": -60,
        "hip_length": 28,
        "thigh_length": 55,
        "shin_length": 80,
        "grams": 40,
        "motors": [
          {
            "low": -45,
            "high": 45,
            "top_speed": 300,
            "zero": 1500,
            "quarter_turn": 1000
          },
          {
            "low": -60,
            "high": 75,
            "top_speed": 300,
            "zero": 1500,
            "quarter_turn": 1000
          },
          {
            "low": -60,
            "high": 60,
            "top_speed": 300,
            "zero": 1500,
            "quarter_turn": 1000
          }
        ]
      },
      {
        "mount_x": 0,
        "mount_y": -45,
        "direction": -90,
        "hip_length": 28,
        "thigh_length": 55,
        "shin_length": 80,
        "grams": 40,
        "motors": [
          {
            "low": -45,
            "high": 45,
            "top_speed": 300,
            "zero": 1500,
            "quarter_turn": 1000
          },
          {
            "low": -60,
            "high": 75,
            "top_speed": 300,
            "zero": 1500,
            "quarter_turn": 1000
          },
          {
            "low": -60,
            "high": 60,
            "top_speed": 300,
            "zero": 1500,
            "quarter_turn": 1000
          }
        ]
      },
      {
        "mount_x": -60,
        "mount_y": -35,
        "direction": -120,
        "hip_length": 28,
        "thigh_length": 55,
        "shin_length": 80,
        "grams": 40,
        "motors": [
          {
            "low": -45,
            "high": 45,
            "top_speed": 300,
            "zero": 1500,
            "quarter_turn": 1000
          },
          {
            "low": -60,
            "high": 75,
            "top_speed": 300,
            "zero": 1500,
            "quarter_turn": 1000
          },
          {
            "low": -60,
            "high": 60,
            "top_speed": 300,
            "zero": 1500,
            "quarter_turn": 1000
          }
        ]
      }
    ],
    "body_grams": 400,
    "weight_x": 0,
    "weight_y": 0,
    "ground_tolerance": 2,
    "slip_tolerance": 5
  },
  "rows": [
    {
      "ms": 200,
      "angles": [
        [
          0,
          0,
          0
        ],
        [
          0,
          21,
          -18
        ],
        [
          0,
          0,
          0
        ],
        [
          0,
          21,
          -18
        ],
        [
          0,
          0,
          0
        ],
        [
          0,
          21,
          -18
        ]
      ]
    },
    {
      "ms": 200,
      "angles": [
        [
          0,
          21,
          -18
        ],
        [
          0,
          0,
          0
        ],
        [
          0,
          21,
          -18
        ],
        [
          0,
          0,
          0
        ],
        [
          0,
          21,
          -18
        ],
        [
          0,
          0,
          0
        ]
      ]
    }
  ]
}
