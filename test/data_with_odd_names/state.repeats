¿×Ä!’Oš_Ú@ÆÕ%^Ø¦Ù14U§)Xyå$ÅVÅK