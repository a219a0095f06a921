// The only widths that older releases had. An edition that closed before proofs were saved is set
// by these alone, so they can't change. Give a new character its width in times.stet.
part of times

const frozen_regular = by_character([
  (180, "'"),
  (200, "|"),
  (250, " ,.·"),
  (278, "/:;\\ijltìíîïĩīĭįıĵĺļłţŧ"),
  (333, "!()-I[]`frÌÍÎÏĨĪĬĮİŕŗř‘’"),
  (389, "JsĴśŝşš"),
  (406, "ľ"),
  (408, "\""),
  (427, "ť"),
  (444, "?acezàáâãäåçèéêëāăąćĉċčēĕėęěźżž“”"),
  (469, "^"),
  (480, "\{}"),
  (495, "ŋ"),
  (500, "#$*0123456789_bdghknopquvxy£ßðñòóôõöøùúûüýþÿđĝğġģĥħķńņňōŏőũūŭůűųŷ–†€"),
  (541, "~"),
  (556, "FPSÞŚŜŞŠ"),
  (564, "+<=>"),
  (611, "ELTZÈÉÊËĒĔĖĘĚĹĻĽŁŢŤŦŹŻŽ"),
  (646, "ď"),
  (667, "BCRÇæĆĈĊČŔŖŘ"),
  (702, "Ŋ"),
  (722, "ADGHKNOQUVXYwÀÁÂÃÄÅÐÑÒÓÔÕÖØÙÚÛÜÝĀĂĄĎĐĜĞĠĢĤĦĶŃŅŇŌŎŐœŨŪŬŮŰŲŵŶŸ"),
  (750, "½"),
  (778, "&m"),
  (833, "%"),
  (889, "MÆŒ"),
  (921, "@"),
  (944, "WŴ"),
  (1000, "—…"),
])

const frozen_bold = by_character([
  (220, "|"),
  (250, " ,.·"),
  (278, "'/\\ilìíîïĩīĭįıĺļł"),
  (333, "!()-:;[]`fjtĵţŧ‘’"),
  (389, "IsÌÍÎÏĨĪĬĮİśŝşš"),
  (394, "\{}"),
  (444, "cerzçèéêëćĉċčēĕėęěŕŗřźżž"),
  (469, "ľ"),
  (500, "#$*0123456789?J_agovxy£àáâãäåðòóôõöøýÿāăąĝğġģĴōŏőŷ–“”†€"),
  (520, "~"),
  (521, "ť"),
  (555, "\""),
  (556, "SbdhknpqußñùúûüþđĥħķńņňŋŚŜŞŠũūŭůűų"),
  (570, "+<=>"),
  (581, "^"),
  (611, "FPÞ"),
  (667, "BELTZÈÉÊËĒĔĖĘĚĹĻĽŁŢŤŦŹŻŽ"),
  (722, "ACDNRUVXYwÀÁÂÃÄÅÇÐÑÙÚÛÜÝæĀĂĄĆĈĊČĎĐŃŅŇœŔŖŘŨŪŬŮŰŲŵŶŸ"),
  (733, "ď"),
  (750, "½"),
  (769, "Ŋ"),
  (778, "GHKOQÒÓÔÕÖØĜĞĠĢĤĦĶŌŎŐ"),
  (833, "&m"),
  (930, "@"),
  (944, "M"),
  (1000, "%WÆŒŴ—…"),
])
