{
  "basel": "key_33057a7a9e86477604c0ee9e4c58e046",
  "geneva": "key_e2f2ebb8d0c88f2c80d76df6b4823853",
  "written-off-receipt-first": "key_e6d5867becb05b1e5df18f1ceeec4ef1",
  "written-off-receipt-later": "key_1ae91d591b024e10a3df07da2fce3983",
  "written-off-receipt-today": "key_b08f47f85cf467a797d0cb5f4bdf617f",
  "came-back-receipt-first": "key_9781b4d8b5385f33b641fd19cb57e490",
  "came-back-receipt-later": "key_f4feb2cd483248c045876ae64dc326c8",
  "came-back-receipt-today": "key_464f32f05822d2dac8c13337f9c03085",
  "left-out-receipt-first": "key_4265bb76e8a52ce309eb0483e44f735e",
  "left-out-receipt-later": "key_e3dfbefb484dd27b065b43aede0e90be",
  "left-out-receipt-today": "key_267c4e40883a2d266e65f6fc49b84891",
  "just-begun-receipt-first": "key_c71a822a90aeef3f74d04770d1105715",
  "just-begun-receipt-later": "key_1bc2643a9f2da47cd122b513cd3c8cd3",
  "just-begun-receipt-today": "key_bd69279f40ebbe2fbaeff189ca29b82b",
  "unclear-receipt-first": "key_921916f88fde9f782a4f496500ea8cc5",
  "unclear-receipt-later": "key_ba39dea4a732086d7d8acb1b2d6738a3",
  "unclear-receipt-today": "key_857fd97656e8fe568664ba1cf2722f4a",
  "uncounted": "key_fd5906e266952ddfd9a9fda8e6b6f422",
  "drawn-0": "key_635c44a1098379aa3039ba7f3612b7d9",
  "drawn-1": "key_0183d4bd0d0c5c745dfaa4918b21ac98",
  "drawn-2": "key_b787aca4103584158f972da61dc6a5e9",
  "drawn-3": "key_ac5884a6bd9c2ab2a8464f834c352b9b",
  "drawn-4": "key_c34041a02cffd9c178d8ba765c4ff1d7",
  "drawn-5": "key_edfd52286305dd09a2313fb8074990bd",
  "drawn-6": "key_048d48f659a1bd5dcf40f96cd22da530",
  "drawn-7": "key_bbc8f9ef946b4f03d77e3726c4494cc0",
  "drawn-8": "key_18c7faa39867e04fbb79e9f0a21b6b1b",
  "drawn-9": "key_805a823c1b39be5d250486ef4d489a8b",
  "drawn-10": "key_a21a36f95ebe63a2cead691850fd0b05",
  "drawn-11": "key_f45514cb23efa3e7e42150ebd1e77e41",
  "drawn-12": "key_60dd43becc59ebc2e3915cac43000dbf",
  "drawn-13": "key_658265218299d8f67e73dd5ea68e2f6d",
  "drawn-14": "key_53481b4bce0d1a622b3ad4cbd6d9f664",
  "drawn-15": "key_edf2672b373cc7cf29e05cbb3fabd321",
  "drawn-16": "key_d2b15115b860cefca2b83a33e3e3786d",
  "drawn-17": "key_e2e4adc3ed341c86e45809b8a4bf1b7f",
  "drawn-18": "key_47ff3c73b8abeb02fecf396afa672d23",
  "drawn-19": "key_4e13111b7c693b9ad9ad411f139a1360",
  "drawn-20": "key_60b524d961e1972b2888d872b58f87a4",
  "drawn-21": "key_9530ed2088db082c5ea380363c2dc8f0",
  "drawn-22": "key_253091a401daa7e32d64553f16a0e8c6",
  "drawn-23": "key_49cc309977580adc06ff01dc4dd6c0a4",
  "drawn-24": "key_03c10d0d8be10f0a26f3c6789945b00f",
  "drawn-25": "key_c6d3e355ee0163ac7b3208d94d14a3f5",
  "drawn-26": "key_d70eccea5234e84503d0cf355a8a840b",
  "drawn-27": "key_ae148b95daf188c58cdb93708eb830f9",
  "drawn-28": "key_35bdf7599627fbad5644a6968cadc5c2",
  "drawn-29": "key_3da7d43877808bd595d5e2eae48b8f39",
  "drawn-30": "key_03be2d9ff0935183ecc4c47cb52285a1",
  "drawn-31": "key_c497ab3c48758b29060457241a5498a2",
  "drawn-32": "key_d7a1dc1def267164654e78c1c9bafa95",
  "drawn-33": "key_44d18de361a4f8575783914b7f2a13d5",
  "drawn-34": "key_8c0d6d195797ccd19d6c017d867d55a6",
  "drawn-35": "key_9803a86ac0175873255323478e13337e",
  "drawn-36": "key_ffdc8534e213169c637e86bdcf54481e",
  "drawn-37": "key_95354bcc60509c10394f1526c20afca5",
  "drawn-38": "key_0c1817696ad0e590fcb5f6e079def155",
  "drawn-39": "key_3dfe05fd94336e6f89c4cc8a56f37492",
  "drawn-40": "key_00dd5afa652b6fee918dbd995dfef922",
  "drawn-41": "key_b03a06fdc7e3b7d37bf5cdc4ef46490a",
  "drawn-42": "key_cd0151072fee454ca5f7d1cb5147a419",
  "drawn-43": "key_440dceec09478c464cae921265c10113",
  "drawn-44": "key_37c394e5b4ec807ca6b0433b5dc76020",
  "drawn-45": "key_6afd740801dd1f44be6d55b9ce5b08c3",
  "drawn-46": "key_a23495dfa93da0434c9709f28d50aa0f",
  "drawn-47": "key_68cacad1fe74b5f66dd3a68c638d3b66",
  "drawn-48": "key_ba125b55bc7a7c44dabf5910bd2be88e",
  "drawn-49": "key_a7f584fffe0239333dc2ae71ae49003a",
  "drawn-50": "key_661b9edce0cdb179ba5fbb84319cb906",
  "drawn-51": "key_db0851a66835523c603cd00e6e33b944",
  "drawn-52": "key_a2caab13b6872b8d1114075bf61bb808",
  "drawn-53": "key_a7baa72a26aad8d2de7e5be487d1bba1",
  "drawn-54": "key_20c0cea8c2bcfb3ee75d617e33149dc1",
  "drawn-55": "key_7c43ba6139f139759aa1962a53277492",
  "drawn-56": "key_c1061e81a44465d8d8b7972ee68518eb",
  "drawn-57": "key_fd5faf8bb8ad44ee991e6f8cbafc6cfb",
  "drawn-58": "key_5b4c41fa2d95cea208301d78eb5d21bd",
  "drawn-59": "key_baeec7773b99bb43e6548509ce1edc1f"
}
