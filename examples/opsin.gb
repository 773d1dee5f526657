LOCUS       demo_opsin               340 bp    DNA     linear   SYN 07-JAN-2027
DEFINITION  A made-up gene in the style of a cichlid's red-sensitive opsin.
COMMENT     This is for trying the editor. It isn't a real sequence.
FEATURES             Location/Qualifiers
     5'UTR           <1..12
     CDS             join(13..40,57..157,198..302)
                     /gene="LWS"
                     /codon_start=1
                     /translation="MAEEWGKQSFAARRYHEDTTRGSAFTYTNSNNTRDPFEGPNYHI
                     APRWVYNLATLWMFFVVVLSVFTNGLVLVATAK"
     misc_feature    95..97
                     /label="tuning site"
     primer_bind     complement(311..330)
                     /label="R1"
ORIGIN
        1 agtaagtgtg atatggccga ggaatggggt aagcaaagtt gtaagtgcat tttcagttgc
       61 tgctcggcgg tatcatgaag acactactcg cggtagtgcg tttacctata ccaactcgaa
      121 taatacaaga gatccttttg agggtcctaa ttatcacgtg agtacgcctt tacttgctgt
      181 gtccacccca tctgcagata gcgccacggt gggtatacaa tttggccact ctatggatgt
      241 tcttcgtagt tgttctatcg gtcttcacca acgggttagt tctagtagca acagcgaagt
      301 aacggactgg catttttatt acactcagaa acagaactcg
//
