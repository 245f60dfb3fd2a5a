{
  "sample_rate": 8000,
  "recording": {"file": "take.wav", "samples": 480000},
  "cuts": [{"start": 80000, "end": 120000}],
  "inserts": [
    {"at": 0, "file": "intro.wav", "samples": 16000, "level": "keep"},
    {"at": 440000, "file": "ad.wav", "samples": 80000, "level": "own", "target": -18}
  ],
  "chapters": [{"at": 100000, "title": "News"}],
  "silences": [{"start": 270000, "end": 274000}]
}
