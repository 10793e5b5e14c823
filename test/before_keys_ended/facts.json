{
  "keys": {
    "kept": "key_e1c3cba50eab461e8dc91bafb0882c4d",
    "handed": "key_f25fbeae6ce6ed5f30aef1fa4355fa58",
    "handed-back": "key_eee356ea1b7808a87dfc1e7677bafa5f",
    "renewed": "key_614965326e1485a0203d33dd41cca846",
    "left": "key_2790fec1373b7d48b4a15ef5582b6743",
    "demoted": "key_07447cd5053dae30edabb8b84771b915",
    "reinstated": "key_69bb84ec10779352bb789f2d9c1047ad",
    "revived": "key_82bd235e301570b8fe3e3e6c82c883ea",
    "basel": "key_0c20b1bdac08761573e690f98fa5312d",
    "geneva": "key_736639e8f943abd5e5da360cfe3b58df"
  },
  "history_size": 36
}
