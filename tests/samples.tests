// Saves as each version of the package wrote them. Users have workspaces in these forms, so never
// edit one, or write it again with a later version.
//
// A name gives the version, the workspace and the format. Bytes are in base64. Version 2 added
// dated marks and the past, 3 added names, and 4, which is today's, added old ids.

// Ann's marks are ahead for inbox, and behind for the folder "later" inside it. That folder was in
// done when she read inbox, which has been forgotten. Revisions 13 to 15 can still be marked read.
pub const v1_inbox_json = `{"revision":15,"oldest_revision":13,"items":[`
  + `{"id":"inbox","slot":1,"values":[{"revision":1,"author":"bob","value":"v1"}],`
  + `"parents":[{"revision":1,"author":"bob","value":0}]},`
  + `{"id":"done","slot":2,"values":[{"revision":2,"author":"bob","value":"v1"}],`
  + `"parents":[{"revision":2,"author":"bob","value":0}]},`
  + `{"id":"later","slot":3,"values":[{"revision":3,"author":"bob","value":"v1"}],`
  + `"parents":[{"revision":3,"author":"bob","value":1},`
  + `{"revision":12,"author":"bob","value":1}]},`
  + `{"id":"a","slot":4,"values":[{"revision":4,"author":"bob","value":"v1"},`
  + `{"revision":14,"author":"bob","value":"v2"}],`
  + `"parents":[{"revision":4,"author":"bob","value":1}]},`
  + `{"id":"b","slot":5,"values":[{"revision":5,"author":"bob","value":"v1"}],`
  + `"parents":[{"revision":5,"author":"bob","value":1}]},`
  + `{"id":"c","slot":6,"values":[{"revision":6,"author":"bob","value":"v1"}],`
  + `"parents":[{"revision":6,"author":"bob","value":1}]},`
  + `{"id":"d","slot":7,"values":[{"revision":7,"author":"bob","value":"v1"}],`
  + `"parents":[{"revision":7,"author":"bob","value":2},`
  + `{"revision":15,"author":"bob","value":1}]},`
  + `{"id":"e","slot":8,"values":[{"revision":8,"author":"bob","value":"v1"}],`
  + `"parents":[{"revision":8,"author":"bob","value":2}]},`
  + `{"id":"f","slot":9,"values":[{"revision":9,"author":"bob","value":"v1"}],`
  + `"parents":[{"revision":9,"author":"bob","value":1},`
  + `{"revision":13,"author":"bob","value":2}]},`
  + `{"id":"g","slot":10,"values":[{"revision":11,"author":"bob","value":"v1"}],`
  + `"parents":[{"revision":11,"author":"bob","value":3}]}],`
  + `"readers":[{"reader":"ann","folder_marks":[[0,6],[1,11],[3,6]],`
  + `"item_marks":[[3,6],[9,11],[7,6]],"muted":[]}]}`

pub const v1_inbox_bytes =
  "hPYJjUSOuVPAqgTkN9hdfHjOowFFaW5ib3ihA5SRjrks9UJ2MQFDYm9ioQOUkY65LPUAAUNib2ICRGRv"
    + "bmWhA5SRjrks9UJ2MQJDYm9ioQOUkY65LPUAAkNib2IDRWxhdGVyoQOUkY65LPVCdjEDQ2JvYqIDlJGO"
    + "uSz1AQNDYm9iAQxDYm9iBEFhogOUkY65LPVCdjEEQ2JvYkJ2Mg5DYm9ioQOUkY65LPUBBENib2IFQWKh"
    + "A5SRjrks9UJ2MQVDYm9ioQOUkY65LPUBBUNib2IGQWOhA5SRjrks9UJ2MQZDYm9ioQOUkY65LPUBBkNi"
    + "b2IHQWShA5SRjrks9UJ2MQdDYm9iogOUkY65LPUCB0Nib2IBD0Nib2IIQWWhA5SRjrks9UJ2MQhDYm9i"
    + "oQOUkY65LPUCCENib2IJQWahA5SRjrks9UJ2MQlDYm9iogOUkY65LPUBCUNib2ICDUNib2IKQWehA5SR"
    + "jrks9UJ2MQtDYm9ioQOUkY65LPUDC0Nib2IND6EE/ITxiiXHMvJgZgAGAQsDBkNhbm5mAwYJCwcG"

// Ann read plan and muted memo, and Bob removed plan. Version 2 wrote the same JSON.
pub const v1_memo_json = `{"revision":4,"oldest_revision":0,"items":[`
  + `{"id":"docs","slot":1,"values":[{"revision":1,"author":"bob","value":"Docs"}],`
  + `"parents":[{"revision":1,"author":"bob","value":0}]},`
  + `{"id":"plan","slot":2,"values":[{"revision":2,"author":"bob","value":"v1"},`
  + `{"revision":4,"author":"bob"}],"parents":[{"revision":2,"author":"bob","value":1}]},`
  + `{"id":"memo","slot":3,"values":[{"revision":3,"author":"bob","value":"v1"}],`
  + `"parents":[{"revision":3,"author":"bob","value":1}]}],`
  + `"readers":[{"reader":"ann","folder_marks":[[0,0]],"item_marks":[[2,3]],"muted":[3]}]}`

pub const v2_memo_bytes = "hfYJjUSOuVPAZ/yjBOQ32F18eM6jAURkb2NzoQOUkY65LPVERG9jcwFDYm9ioQOUkY65"
  + "LPUAAUNib2ICRHBsYW6iA5SRjrks9UJ2MQJDYm9i4ARDYm9ioQOUkY65LPUBAkNib2IDRG1lbW+hA5SR"
  + "jrks9UJ2MQNDYm9ioQOUkY65LPUBA0Nib2IABKEF/ITxijWfJccy8mEDYgAAYENhbm5iAgNg"

// Ann read memo in the folder "old". She moved it to the top, and "old" has been forgotten.
pub const v2_past_json = `{"revision":5,"oldest_revision":5,"items":[`
  + `{"id":"docs","slot":1,"values":[{"revision":1,"author":"bob","value":"Docs"}],`
  + `"parents":[{"revision":1,"author":"bob","value":0}]},`
  + `{"id":"memo","slot":3,"values":[{"revision":3,"author":"bob","value":"v1"}],`
  + `"parents":[{"revision":4,"author":"ann","value":0}]}],`
  + `"readers":[{"reader":"ann","folder_marks":[[0,0]],"item_marks":[],"muted":[],`
  + `"dated_marks":[{"folder":1,"as_of":3,"mark":3}]}],`
  + `"past":[[3,[{"parent":2,"until":3}]],[2,[{"parent":1,"until":3}]]]}`

pub const v2_past_bytes = "hfYJjUSOuVPAZ/yiBOQ32F18eM6jAURkb2NzoQOUkY65LPVERG9jcwFDYm9ioQOUkY65"
  + "LPUAAUNib2IDRG1lbW+hA5SRjrks9UJ2MQNDYm9ioQOUkY65LPUABENhbm4FBaEF/ITxijWfJccy8mBi"
  + "AAChA1MO2iOzbAMDAUNhbm5gZAOhAjAW+psCAwKhAjAW+psBAw=="

// docs holds a to e, and Bob has just edited a to w.
pub const v2_letters_json = `{"revision":8,"oldest_revision":0,"items":[`
  + `{"id":"docs","slot":1,"values":[{"revision":1,"author":"bob","value":"v"}],`
  + `"parents":[{"revision":1,"author":"bob","value":0}]},`
  + `{"id":"archive","slot":2,"values":[{"revision":2,"author":"bob","value":"v"}],`
  + `"parents":[{"revision":2,"author":"bob","value":0}]},`
  + `{"id":"a","slot":3,"values":[{"revision":3,"author":"bob","value":"v"},`
  + `{"revision":8,"author":"bob","value":"w"}],`
  + `"parents":[{"revision":3,"author":"bob","value":1}]},`
  + `{"id":"b","slot":4,"values":[{"revision":4,"author":"bob","value":"v"}],`
  + `"parents":[{"revision":4,"author":"bob","value":1}]},`
  + `{"id":"c","slot":5,"values":[{"revision":5,"author":"bob","value":"v"}],`
  + `"parents":[{"revision":5,"author":"bob","value":1}]},`
  + `{"id":"d","slot":6,"values":[{"revision":6,"author":"bob","value":"v"}],`
  + `"parents":[{"revision":6,"author":"bob","value":1}]},`
  + `{"id":"e","slot":7,"values":[{"revision":7,"author":"bob","value":"v"}],`
  + `"parents":[{"revision":7,"author":"bob","value":1}]}],`
  + `"readers":[{"reader":"ann","folder_marks":[[0,7]],"item_marks":[],"muted":[]}]}`

// From here on, the JSON for memo and past is that above, with names that saving.tests adds.
pub const v3_memo_bytes = "hfYJjUSOuVPAZ/yjBeQ32F18eGqXzqMBRGRvY3OhA5SRjrks9UREb2NzAUNi"
  + "b2KEyQGPWPekIN/g4OBDYm9ioQOUkY65LPUAAUNib2ICRHBsYW6iA5SRjrks9UJ2MQJDYm9i4ARDYm9i"
  + "hMkBj1j3pCDf4OBDYm9i4KEDlJGOuSz1AQJDYm9iA0RtZW1voQOUkY65LPVCdjEDQ2JvYoTJAY9Y96Qg"
  + "3+Dg4ENib2KhA5SRjrks9QEDQ2JvYgAEoQX8hPGKNZ8lxzLyYQNiAABgQ2FubmICA2A="

pub const v3_past_bytes = "hfYJjUSOuVPAZ/yiBeQ32F18eGqXzqMBRGRvY3OhA5SRjrks9UREb2NzAUNi"
  + "b2KEyQGPWPekIN/g4OBDYm9ioQOUkY65LPUAAUNib2IDRG1lbW+hA5SRjrks9UJ2MQNDYm9ihMkBj1j3"
  + "pCDfQ2FubkJjeeDgoQOUkY65LPUABENhbm4FBaEF/ITxijWfJccy8mBiAAChA1MO2iOzbAMDAUNhbm5g"
  + "ZAOhAjAW+psCAwKhAjAW+psBAw=="

// docs holds a, b and c, and Cy has just edited a to w.
pub const v3_docs_json = `{"revision":6,"oldest_revision":0,"items":[`
  + `{"id":"docs","slot":1,"values":[{"revision":1,"author":"bob","value":"v"}],`
  + `"parents":[{"revision":1,"author":"bob","value":0}],"names":{"added_by":"bob"}},`
  + `{"id":"archive","slot":2,"values":[{"revision":2,"author":"bob","value":"v"}],`
  + `"parents":[{"revision":2,"author":"bob","value":0}],"names":{"added_by":"bob"}},`
  + `{"id":"a","slot":3,"values":[{"revision":3,"author":"bob","value":"v"},`
  + `{"revision":6,"author":"cy","value":"w"}],`
  + `"parents":[{"revision":3,"author":"bob","value":1},`
  + `{"revision":6,"author":"cy","value":1}],"names":{"added_by":"bob","edited_by":"cy"}},`
  + `{"id":"b","slot":4,"values":[{"revision":4,"author":"bob","value":"v"}],`
  + `"parents":[{"revision":4,"author":"bob","value":1}],"names":{"added_by":"bob"}},`
  + `{"id":"c","slot":5,"values":[{"revision":5,"author":"bob","value":"v"}],`
  + `"parents":[{"revision":5,"author":"bob","value":1}],"names":{"added_by":"bob"}}],`
  + `"readers":[{"reader":"ann","folder_marks":[[0,5]],"item_marks":[],"muted":[]}]}`

pub const v3_docs_bytes = "hfYJjUSOuVPAZ/ylBeQ32F18eGqXzqMBRGRvY3OhA5SRjrks9UF2AUNib2KEyQGP"
  + "WPekIN/g4OBDYm9ioQOUkY65LPUAAUNib2ICR2FyY2hpdmWhA5SRjrks9UF2AkNib2KEyQGPWPekIN/g4OBDYm9i"
  + "oQOUkY65LPUAAkNib2IDQWGiA5SRjrks9UF2A0Nib2JBdwZCY3mEyQGPWPekIN/gQmN54ENib2KiA5SRjrks9QED"
  + "Q2JvYgEGQmN5BEFioQOUkY65LPVBdgRDYm9ihMkBj1j3pCDf4ODgQ2JvYqEDlJGOuSz1AQRDYm9iBUFjoQOUkY65"
  + "LPVBdgVDYm9ihMkBj1j3pCDf4ODgQ2JvYqEDlJGOuSz1AQVDYm9iAAahBfyE8Yo1nyXHMvJgYgAFYENhbm5gYA=="

// Between them, version 4's three workspaces use every field that's saved.
pub const v4_memo_bytes = "hvYJjURpjY65U8Bn/KMF5DfYXXx4apfOowFEZG9jc6EDlJGOuSz1RERvY3MB"
  + "Q2JvYoTJAY9Y96Qg3+Dg4ENib2KhA5SRjrks9QABQ2JvYgJEcGxhbqIDlJGOuSz1QnYxAkNib2LgBENi"
  + "b2KEyQGPWPekIN/g4ENib2LgoQOUkY65LPUBAkNib2IDRG1lbW+hA5SRjrks9UJ2MQNDYm9ihMkBj1j3"
  + "pCDf4ODgQ2JvYqEDlJGOuSz1AQNDYm9iAGAEoQX8hPGKNZ8lxzLyYQNiAABgQ2FubmICA2A="

pub const v4_past_bytes = "hvYJjURpjY65U8Bn/KIF5DfYXXx4apfOowFEZG9jc6EDlJGOuSz1RERvY3MB"
  + "Q2JvYoTJAY9Y96Qg3+Dg4ENib2KhA5SRjrks9QABQ2JvYgNEbWVtb6EDlJGOuSz1QnYxA0Nib2KEyQGP"
  + "WPekIN9DYW5uQmN54OChA5SRjrks9QAEQ2FubgVgBaEF/ITxijWfJccy8mBiAAChA1MO2iOzbAMDAUNh"
  + "bm5gZAOhAjAW+psCAwKhAjAW+psBAw=="

// The item that's now called plan was added as draft, and then was memo.
pub const v4_holders_json = `{"revision":4,"oldest_revision":1,"items":[`
  + `{"id":"plan","slot":1,"values":[{"revision":1,"author":"bob","value":"v1"}],`
  + `"parents":[{"revision":1,"author":"bob","value":0}],"names":{"added_by":"bob"}},`
  + `{"id":"draft","slot":2,"values":[{"revision":4,"author":"bob","value":"v1"}],`
  + `"parents":[{"revision":4,"author":"bob","value":0}],"names":{"added_by":"bob"}}],`
  + `"readers":[],"past_holders":{"draft":[{"slot":1,"until":1}],`
  + `"memo":[{"until":1},{"slot":1,"until":2}],"plan":[{"until":2}]}}`

pub const v4_holders_bytes = "hvYJjURpjY65U8Bn/KIF5DfYXXx4apfOowFEcGxhbqEDlJGOuSz1QnYxAUNi"
  + "b2KEyQGPWPekIN/g4OBDYm9ioQOUkY65LPUAAUNib2ICRWRyYWZ0oQOUkY65LPVCdjEEQ2JvYoTJAY9Y"
  + "96Qg3+Dg4ENib2KhA5SRjrks9QAEQ2JvYgFmRWRyYWZ0oQLkN/qbAQFEbWVtb6IC5Df6m+ABAQJEcGxh"
  + "bqEC5Df6m+ACBGBg"
