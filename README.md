# Gaps in the Day Diary

`daygaps` weighs every way to fill the gaps in time use diaries. SPEC.md describes it.
