{
  "basel": "key_53ede06b150692cd223c1870bc2fe258",
  "geneva": "key_2ac2f7ee9c39614ed49204f094e35a13",
  "written-off-receipt-first": "key_02eec9619220c6e49a40eda4fcc3c617",
  "written-off-receipt-later": "key_a08615d7f3874023b693fcf56a216f82",
  "written-off-receipt-today": "key_7cbb23e3281cc6171e163b5a9eca570b",
  "came-back-receipt-first": "key_6ba17d5205e79d58b96657af1f23147b",
  "came-back-receipt-later": "key_20a588b08c8753d2a90909962c35bb4d",
  "came-back-receipt-today": "key_11be3f3e7c15e11c2c022cf425c62fcd",
  "left-out-receipt-first": "key_f2f884075a768e38f39c3b4b9fffe48b",
  "left-out-receipt-later": "key_cc8823b16b33602106dbb6c53321fcd8",
  "left-out-receipt-today": "key_ff58be0d2e360ee6fc6ffbc532b3e195"
}
