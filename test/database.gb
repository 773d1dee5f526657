LOCUS       XX000001                 190 bp    DNA     linear   VRT 07-JAN-2027
DEFINITION  A made-up record with the lines that a database's has, in the style
            of a cichlid's opsin (LWS) gene, partial cds.
ACCESSION   XX000001
VERSION     XX000001.2
DBLINK      BioProject: PRJXX000000
KEYWORDS    .
SOURCE      Metriaclima zebra (zebra mbuna)
  ORGANISM  Metriaclima zebra
            Eukaryota; Metazoa; Chordata; Craniata; Vertebrata; Euteleostomi;
            Actinopterygii; Cichliformes; Cichlidae; Metriaclima.
REFERENCE   1  (bases 1 to 190)
  AUTHORS   Nobody,A. and Nobody,B.
  TITLE     ORIGIN and FEATURES of a "made-up sequence
  JOURNAL   Unpublished
COMMENT     This is for the tests. It isn't a real sequence.

            ##Assembly-Data-START##
            Sequencing Technology :: Sanger dideoxy sequencing
            ##Assembly-Data-END##
FEATURES             Location/Qualifiers
     source          1..190
                     /organism="Metriaclima zebra"
                     /mol_type="genomic DNA"
                     /environmental_sample
     gene            <1..>190
                     /gene="LWS"
     CDS             join(<1..70,111..>190)
                     /gene="LWS"
                     /note="the ""red"" opsin, whose note runs over several lines
                     /and has one that looks like a qualifier, with a=b"
                     /note="a second note"
                     /codon_start=2
                     /transl_table=1
                     /translation="DSNDGSRPGVPERLVPEMCHLRAISKPSKSPLLLSRPCEILSGV
                     GQHRL"
     variation       101
                     /replace=""
     misc_binding    complement(order(20..22,50..52,140..142))
                     /bound_moiety="retinal"
CONTIG      join(XX000002.1:1..100,gap(1),
            XX000003.1:1..89)
ORIGIN      12 bp upstream of an EcoRI site.
        1 cgattcaaat gacggcagca ggccgggagt ccctgagagg cttgttccgg aaatgtgcca
       61 tctgcgtgcg aacgcagcgt aagaggaggg ctagctgcgt ngagatcggg atctcaaaac
      121 catcgaagtc tcctttactt ctctcaaggc cctgcgagat attatccggt gtcggtcagc
      181 atcgactttt
//
