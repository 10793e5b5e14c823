{
  "basel": "key_92e258bf81618d29e140a7d36291d48e",
  "geneva": "key_9e964ad9e2e0001f891e1e922702ca12",
  "written-off-receipt-first": "key_6cabc05c5d856f295d758e5545e91174",
  "written-off-receipt-later": "key_8083ff6a0187c8c81d6b4ba39d358fb4",
  "written-off-receipt-today": "key_d3cb8f5b896becc7efda328e03cb2e93",
  "came-back-receipt-first": "key_e93aa57db6cfadbf0badf5258df1d898",
  "came-back-receipt-later": "key_06457e99af4b0db9084519b19b913ca1",
  "came-back-receipt-today": "key_e29ba2e7e0a5b9d22e916871eafff90c",
  "left-out-receipt-first": "key_476d1ca155ca65599011a38608aa6405",
  "left-out-receipt-later": "key_33dfa02731c0a4df49578b418e31a333",
  "left-out-receipt-today": "key_8dd03dd02ac3ae1640a55597b23927f9",
  "just-begun-receipt-first": "key_5a961c0871805274b9cacfc43906a09b",
  "just-begun-receipt-later": "key_867c750590c07bc72dcde4c13d9f5dea",
  "just-begun-receipt-today": "key_947eebbaa8f3e924a014f9e94fa95118",
  "unclear-receipt-first": "key_ca3408b45c17299d3d6333d79519a0e0",
  "unclear-receipt-later": "key_1c0598fcc527fe7d359635b665b85e14",
  "unclear-receipt-today": "key_46e2f43928dbbf9763db1c709c8ecb2a",
  "drawn-0": "key_714c4d6c78a70b3252169f5e90fc4ede",
  "drawn-1": "key_b06e8bb0989098000f879f9ba0998955",
  "drawn-2": "key_847df8993a87248ed752df2df921fc45",
  "drawn-3": "key_534bd7119e2e6d366a9424b0463c677a",
  "drawn-4": "key_d0abedce600d96be10a08fa8da6d4832",
  "drawn-5": "key_ad14639a4225f4d2b245c2755ace1bf1",
  "drawn-6": "key_87df6aed1b32c72c3770816b28e5b885",
  "drawn-7": "key_802c8aeddb9e6ae5718823b248edd6cb",
  "drawn-8": "key_616eb6680c233ebc25945dfe1d0d488c",
  "drawn-9": "key_2c15196feaf10c1399f63fcfeb971def",
  "drawn-10": "key_2cf36cb0cd6b640196c4572308dd7953",
  "drawn-11": "key_7d17934dd9cdcb35bba7c55d8bb5ffbf",
  "drawn-12": "key_90b4fc62907d7092aaa07036067f8284",
  "drawn-13": "key_b4127061b242aaab778481b112386fea",
  "drawn-14": "key_8c08ebe91a43f42afd5e3c7841c12f11",
  "drawn-15": "key_d83d42f3f2ac65b23b97c7829e0144d4",
  "drawn-16": "key_fc6db6908c49dbb8fde623e1e2999f54",
  "drawn-17": "key_50aa17163ebd4fce9bda1da727718494",
  "drawn-18": "key_851457a106cfd0c4bef36485da8db86f",
  "drawn-19": "key_a77be14bccd6056345d592eb2d07efc4",
  "drawn-20": "key_63b8fc4997854c8cbb8c0aa12e7fa8eb",
  "drawn-21": "key_77922fe88c447d6622f2bf461c0115c7",
  "drawn-22": "key_c5344a95648f53b325e067727f1e5be5",
  "drawn-23": "key_e83baf2b54faa329de5c0d00b0268592",
  "drawn-24": "key_4ec91daac49e74604eff2272223d1d6b",
  "drawn-25": "key_55d78a4cf799c8044d6de933eef8606c",
  "drawn-26": "key_29b5a41f8f263c3f87beb21bec861bee",
  "drawn-27": "key_8077230afa382a3cb196fd0b8ffd0fc9",
  "drawn-28": "key_d896ee07e0010557319e7de3fc69da9c",
  "drawn-29": "key_cccf1ef754d3a3228a1b29537ba88c32",
  "drawn-30": "key_9f96ad7201dd8cb62639581884cceed7",
  "drawn-31": "key_6b8d5c4bbd139fc2c3a129fbdce6b6e1",
  "drawn-32": "key_389a12e9f1c2398af5b7a6b6b3ae305b",
  "drawn-33": "key_d42ae2cb4923da5b1f08fc0241c0491b",
  "drawn-34": "key_5511188220f636086f079c24c997c077",
  "drawn-35": "key_9c46ff52a0145da006004b133bfced62",
  "drawn-36": "key_a0ef7d63c4cfb1c18fff9f907b3123d5",
  "drawn-37": "key_42c0db0e539df26ddc4025d4f9cb3a5a",
  "drawn-38": "key_14414d30dc02235b9d958530f646847f",
  "drawn-39": "key_60c067d892a7bf48c8a1db43f179ef3b",
  "drawn-40": "key_21bde51b2d86079a0e1ef64766ac12d4",
  "drawn-41": "key_cd4ebb840dd717e8bc985c3d7df5019c",
  "drawn-42": "key_17af9a578fd95b2d02856e22e1ffe6e8",
  "drawn-43": "key_0afd4908d48f4c74c5f75f4fd7e4151f",
  "drawn-44": "key_f52a42913d81af4dc9915ee84fab3709",
  "drawn-45": "key_8cf2e3a80fab7818d28821457843ce6d",
  "drawn-46": "key_71dd42bcc2efc0d18ed40b2d8c703cad",
  "drawn-47": "key_b72e144e3d03c09ef1648746aa342dd8",
  "drawn-48": "key_2f1e2c6ae1310e08cafff54cf6e32054",
  "drawn-49": "key_4116696fd529fabb851555d7b4ca7e9b",
  "drawn-50": "key_f3db8465261de2f2382675d5d9e0fb9d",
  "drawn-51": "key_cdae7a8b78353360f31d72ca7671912f",
  "drawn-52": "key_c7de5d431552afa4896ce8a5f6dca026",
  "drawn-53": "key_2eb94560d73b246065f2765837d453ed",
  "drawn-54": "key_e8b6da7ae8e67937c7fad1790018f3a4",
  "drawn-55": "key_4c2f28be77b946f89b0abec507d1fce0",
  "drawn-56": "key_ff70a01fe68d305a5b6d2d51234fba54",
  "drawn-57": "key_0180d401a387988877da789d8f186759",
  "drawn-58": "key_53c97c2d891d54ee203b99fe87073c75",
  "drawn-59": "key_539f3c776f92a8e6e455802c0d785821"
}
