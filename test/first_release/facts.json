{
  "keys": {
    "basel": "key_6a791532f81b67966134b1a19eadf97a",
    "geneva": "key_7463d2172826c9fbb4142a9c69851ff3",
    "written-off-receipt-first": "key_094e2555d99a27772245aa79748b6d02",
    "written-off-receipt-later": "key_0221b15dad28cf630c8c49224b5c3dc2",
    "written-off-receipt-today": "key_8220496ae08eeadf5a127661d2c817ee",
    "came-back-receipt-first": "key_86c71bed4de3fa3082005b04869f29be",
    "came-back-receipt-later": "key_1b34dede29d87ebec2ff2c4813b87d43",
    "came-back-receipt-today": "key_f93b194405327e13696a8aeadb392710",
    "left-out-receipt-first": "key_d603cd64bfb222090086ca97ff437f6a",
    "left-out-receipt-later": "key_404e79598b6f90920b4aeaaa7c9efa93",
    "left-out-receipt-today": "key_43542ec22f521861c74fc2e8b268e621",
    "just-begun-receipt-first": "key_5269f496a343244e954f62eaaa78187c",
    "just-begun-receipt-later": "key_115d4e9258b014e295575992acf19493",
    "just-begun-receipt-today": "key_a4e06db31939eada1e84e192baa3bf11",
    "unclear-receipt-first": "key_89368b84c44105f3687198dceec91766",
    "unclear-receipt-later": "key_9205db8d2306eb9865a4c373831d9bb4",
    "unclear-receipt-today": "key_d17895361d1a409309a8a9d35591ef42",
    "uncounted": "key_449ebbc8c29cddcfaeda1c00795f0fd6",
    "canceled-first": "key_be9918a631d1f8270a2468de21f4a3d5",
    "canceled-later": "key_2fe1407eded6997eee3a1fde1d000722",
    "asked-again-first": "key_43d54b983d019a893bc666c71525ac30",
    "asked-again-later": "key_e8c9ec2d51909a46408717999e2a2eb4",
    "signed-again-first": "key_1dac2574dd3880347a23a7b6d0131555",
    "signed-again-later": "key_b47befa00644ffac071a2f74e2466395",
    "retired": "key_5b8325519e6948613151cea60ab538da",
    "drawn-0": "key_d00454e766f4588552e0d6f586b88762",
    "drawn-1": "key_0bf2a8aa6b8d10844ad41cb05b7122a5",
    "drawn-2": "key_b2252fdcecaeeefc9856e76b6d29da6c",
    "drawn-3": "key_86c6f0483cba479acc45c7726c715677",
    "drawn-4": "key_f4e05e410341a4132e38ae35b5344e4a",
    "drawn-5": "key_c326fc1e2b5927b4e527c4bc84531058",
    "drawn-6": "key_e35f6cf74e62a8ccfbe08a9ae2b5f83e",
    "drawn-7": "key_263e5eee8f039e15d448ad5a00ce4e07",
    "drawn-8": "key_f42c43fb40eba9c993734974e1f39ba2",
    "drawn-9": "key_5af111a13db7183f27a6447ba7d8c3ed",
    "drawn-10": "key_8534d3c8318c6cef3c32a669f8762d0b",
    "drawn-11": "key_125c6150a949002c5aca42a5e847140b",
    "drawn-12": "key_d3421462708dcd92c6b060ab1eb6f237",
    "drawn-13": "key_9b2bf5b700cacd99409c0b4ad9abb999",
    "drawn-14": "key_8b31748bd58eea9eda4ca5cc59d52523",
    "drawn-15": "key_ba44af1a10372a5b2868dffa0e73c95b",
    "drawn-16": "key_9fd8452a7b8ca3d1ff32441657b2924b",
    "drawn-17": "key_e57b148f5d7f9ca64989d21739f6a503",
    "drawn-18": "key_135f60cb02e1f39d7e04925f286a6aab",
    "drawn-19": "key_a24c0546b210ce96448e039391396602",
    "drawn-20": "key_94624343ec3e542f246a4947946e410b",
    "drawn-21": "key_938e2a7a6eca7c890697baf0f15d247f",
    "drawn-22": "key_7caba7e4fe86e2d2071d105f43319135",
    "drawn-23": "key_234fff21943980def8625123af6fd22a",
    "drawn-24": "key_100e5d64807bd8286678994ec163bb6d",
    "drawn-25": "key_ef00e03e64d0c7128d29a03f5ab9cdb4",
    "drawn-26": "key_dbef16afed7a4f433fbf2585e680bec9",
    "drawn-27": "key_bd726db9cd198c4f6ec52821cceedab1",
    "drawn-28": "key_d63b354fa32c3dabdfed0cce296a7b11",
    "drawn-29": "key_684267ab753244524d7ef9cd595aa933",
    "drawn-30": "key_93ec9b8ac0e26043f8ad0e6fa401e4f7",
    "drawn-31": "key_617b1e835b12c9c5b4983f3c21acbb84",
    "drawn-32": "key_443a5d2c527579086b058da5046aa72f",
    "drawn-33": "key_e44014ba7e0fb03e5fffb701fa8417b2",
    "drawn-34": "key_9453776f235a1fc5d2e4f361904bcee1",
    "drawn-35": "key_0de8c29f66eeb9735e744f502337eefc",
    "drawn-36": "key_17437a123ec69b4f43ce5a4599fea06e",
    "drawn-37": "key_268ebded5992881a1f897e2565d86662",
    "drawn-38": "key_a82f364bb1525c3480e0bd432fc4319d",
    "drawn-39": "key_de0dd68a80f3f126a055636b161e2e9b",
    "drawn-40": "key_5c99f53c5b815c27368ad26d518f69b5",
    "drawn-41": "key_3a7473239df6f760fa05c26c457e166e",
    "drawn-42": "key_4b003b2823579a2762721e029dfbfa01",
    "drawn-43": "key_fe5da54d9d642075057b7d5761622efe",
    "drawn-44": "key_ce83433f5dddb3887cc08fb4a65f010c",
    "drawn-45": "key_658f3726d1b17f1930c23e13a46a07e9",
    "drawn-46": "key_0ca9f86f9ce9a474d7ed0a26aa6018d6",
    "drawn-47": "key_fd4b68bd7c3d7f4555a366a71671c8b9",
    "drawn-48": "key_3d5bf7725443aabfa41216e35c3bde09",
    "drawn-49": "key_1ad90de85613493b163b2a5edd735268",
    "drawn-50": "key_a3108b8938a960c14a897950e5dab10e",
    "drawn-51": "key_2d88e5e72a99461482ae76f13e316ccd",
    "drawn-52": "key_d6a1149f13e7f19ce5205fbbbc147c10",
    "drawn-53": "key_0a1c0fae274ac4d2b9a383dd78931714",
    "drawn-54": "key_03734d46ee22a6337b6741b0a4f1bc28",
    "drawn-55": "key_a12e0eeae10bbfcb8f318e9efc52d054",
    "drawn-56": "key_099638d12cdaf52e0e198dfffbd4e74f",
    "drawn-57": "key_5bb562d6cfd688798e6b543e852377cb",
    "drawn-58": "key_cc0dfe1c44e8c958379246973b8b2d1e",
    "drawn-59": "key_20bd6a86ab11e1bb11b850a6b7d78a91"
  }
}
