¢{,9ntI£jMK;vÈÂHY™Ž&/€p|M‰kQ®<…š,“•›f­‰p8`˜ÀQrš¨“MÖ2’Ë—iw=É‡hzzˆ_`‰=\£¤HÑ]YjB‹de
Zˆ®Si”¡3µwXX,tÚ½aŸ(œŽ¢’ä°–q˜hÅÓzoŸŽå§¥~ªs‹¸™Œ”­¦¹‘Î’hl)µrIñoNW(F+´k³½QC©[³UŽ=†«ë9£‰•†Î©˜IkÂÜƒ|»Í<7DlL3ê.i)Mƒ…ž†OÖŸÄ‡Rç¢ˆ>¨’¥–è²§q¦]‚Î‡qt”“ŒÜ¨™mœ^‡ÈH¤gNO4|ÅÄ–GZ—Š*0wxH•\R«:Š˜B=m]{rÌ—âJl°™ãK žž  ŸŸŸŸŸŸŸŸŸŸŸŸŸŸŸŸŸŸŸâKh¬˜àKl  ž¢œž ŸŸŸŸŸŸŸŸŸŸŸŸŸŸŸŸŸŸŸIg"²™çKj›¡£™££—ŸŸŸŸŸŸŸŸŸŸŸŸŸŸŸŸŸŸŸl¶–åGi ¸¡¡›¡šŸ£ŸŸŸŸŸŸŸŸŸŸŸŸŸŸŸŸŸŸŸ!±‘äIk ®• ˜¢¢ œžŸŸŸŸŸŸŸŸŸŸŸŸŸŸŸŸŸŸŸ®˜éNb·˜ãŸ¢›¤œœ¤ŸŸŸŸŸŸŸŸŸŸŸŸŸŸŸŸŸŸŸ—àLe!µáOš£¡˜¥¡›ŸŸŸŸŸŸŸŸŸŸŸŸŸŸŸŸŸŸŸäJj²—àQe£š¡Ÿ¢›¡ŸŸŸŸŸŸŸŸŸŸŸŸŸŸŸŸŸŸŸKh´•äIh ¡›œ¤ ŸŸŸŸŸŸŸŸŸŸŸŸŸŸŸŸŸŸŸi¯˜ãIh#µ£š¥ž ŸŸŸŸŸŸŸŸŸŸŸŸŸŸŸŸŸŸŸŸŸ °–áQi­•¢ž›£˜£ŸŸŸŸŸŸŸŸŸŸŸŸŸŸŸŸŸŸŸ²—æLa#´–à Ÿ¡¢¢œŸŸŸŸŸŸŸŸŸŸŸŸŸŸŸŸŸŸŸ”äOfµ‘äLž¢¢¢˜¢ŸŸŸŸŸŸŸŸŸŸŸŸŸŸŸŸŸŸŸ